WORK PACK: C
4 steps, with 50 m of climbing (the least possible)
Board at 09:00, leave at 09:57, with 63 min to spare
  - Check the flanges

DEFERRED
  - Grease the pitch (10 min over)

LIFTING BAGS

Bag 1: keep with the crew
  [ ] 1 x wrench  for Low flange, High flange

Bag 2: lift to Base (4 m)
  [ ] 1 x padlock

Bag 3: lift to High flange (50 m)
  [ ] 2 x rag

CHECKLIST

Climb 4 m to Base (4 m)
  Prepare: stopped
    1. [ ] Stop the turbine
           Start: 09:01, for 5 min
           Ties up: 1 x padlock

Climb 20.5 m to Low flange (24.5 m)
  Task: Check the flanges
    2. [ ] Check the low flange
           Start: 09:10, for 15 min
           Needs: stopped, hatch closed
           Uses: 1 x wrench

Climb 25.5 m to High flange (50 m)
  Task: Check the flanges
    3. [ ] Check the high flange
           Start: 09:29, for 15 min
           Needs: stopped, hatch closed
           Uses: 1 x wrench, 2 x rag

Descend 46 m to Base (4 m)
  Restore: running
    4. [ ] Restart the turbine
           Start: 09:48, for 8 min
           Frees: 1 x padlock

Descend 4 m to the boarding level (0 m) and leave
