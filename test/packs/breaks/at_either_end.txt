WORK PACK: R
4 steps, with 50 m of climbing (the least possible)
Board at 11:00, leave at 12:17, with 163 min to spare
  - Check the flanges

LIFTING BAGS

Bag 1: keep with the crew
  [ ] 1 x wrench  for Low flange, High flange

Bag 2: lift to Base (4 m)
  [ ] 1 x padlock

Bag 3: lift to High flange (50 m)
  [ ] 2 x rag

CHECKLIST

Break at 11:00, for 20 min

Climb 4 m to Base (4 m)
  Prepare: stopped
    1. [ ] Stop the turbine
           Start: 11:21, for 5 min
           Ties up: 1 x padlock

Climb 20.5 m to Low flange (24.5 m)
  Task: Check the flanges
    2. [ ] Check the low flange
           Start: 11:30, for 15 min
           Needs: stopped, hatch closed
           Uses: 1 x wrench

Climb 25.5 m to High flange (50 m)
  Task: Check the flanges
    3. [ ] Check the high flange
           Start: 11:49, for 15 min
           Needs: stopped, hatch closed
           Uses: 1 x wrench, 2 x rag

Descend 46 m to Base (4 m)
  Restore: running
    4. [ ] Restart the turbine
           Start: 12:08, for 8 min
           Frees: 1 x padlock

Descend 4 m to the boarding level (0 m) and leave


WORK PACK: S
4 steps, with 50 m of climbing (the least possible)
Board at 11:00, leave at 11:57, with 183 min to spare
  - Check the flanges

LIFTING BAGS

Bag 1: keep with the crew
  [ ] 1 x wrench  for Low flange, High flange

Bag 2: lift to Base (4 m)
  [ ] 1 x padlock

Bag 3: lift to High flange (50 m)
  [ ] 2 x rag

CHECKLIST

Climb 4 m to Base (4 m)
  Prepare: stopped
    1. [ ] Stop the turbine
           Start: 11:01, for 5 min
           Ties up: 1 x padlock

Climb 20.5 m to Low flange (24.5 m)
  Task: Check the flanges
    2. [ ] Check the low flange
           Start: 11:10, for 15 min
           Needs: stopped, hatch closed
           Uses: 1 x wrench

Climb 25.5 m to High flange (50 m)
  Task: Check the flanges
    3. [ ] Check the high flange
           Start: 11:29, for 15 min
           Needs: stopped, hatch closed
           Uses: 1 x wrench, 2 x rag

Descend 46 m to Base (4 m)
  Restore: running
    4. [ ] Restart the turbine
           Start: 11:48, for 8 min
           Frees: 1 x padlock

Descend 4 m to the boarding level (0 m) and leave
