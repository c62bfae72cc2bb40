WORK PACK: B
7 steps, with 97.5 m of climbing (the least possible)
Board at 08:30, leave at 10:40, with 9 min to spare
  - Grease the pitch
  - Check the flanges

DEFERRED
  - Check the yaw (1 min over)

LIFTING BAGS

Bag 1: keep with the crew
  [ ] 2 x padlock  for Base, Nacelle
  [ ] 2 x wrench   for Low flange, High flange, Hub
  [ ] 8 x rag      for High flange, Hub

Bag 2: lift to Hub (97.5 m)
  [ ] 1.8 kg grease

CHECKLIST

Climb 4 m to Base (4 m)
  Prepare: stopped
    1. [ ] Stop the turbine
           Start: 08:31, for 5 min
           Ties up: 1 x padlock

Climb 20.5 m to Low flange (24.5 m)
  Task: Check the flanges
    2. [ ] Check the low flange
           Start: 08:40, for 15 min
           Needs: stopped, hatch closed
           Uses: 1 x wrench

Climb 25.5 m to High flange (50 m)
  Task: Check the flanges
    3. [ ] Check the high flange
           Start: 08:59, for 15 min
           Needs: stopped, hatch closed
           Uses: 1 x wrench, 2 x rag

Climb 46 m to Nacelle (96 m)
  Prepare: hatch open
    4. [ ] Open the hatch
           Start: 09:21, for 12 min
           Needs: stopped
           Ties up: 1 x padlock

Climb 1.5 m to Hub (97.5 m)
  Task: Grease the pitch
    5. [ ] Grease the bearings
           Start: 09:34, for 40 min
           Needs: hatch open
           Uses: 1.8 kg grease, 6 x rag, 2 x wrench

Descend 1.5 m to Nacelle (96 m)
  Restore: hatch closed
    6. [ ] Close the hatch
           Start: 10:14, for 9 min
           Needs: stopped
           Frees: 1 x padlock

Descend 92 m to Base (4 m)
  Restore: running
    7. [ ] Restart the turbine
           Start: 10:32, for 8 min
           Frees: 1 x padlock

Descend 4 m to the boarding level (0 m) and leave
