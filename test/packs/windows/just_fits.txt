WORK PACK: A
9 steps, with 97.5 m of climbing (the least possible)
Board at 08:30, leave at 10:50, with 0 min to spare
  - Grease the pitch
  - Check the flanges
  - Check the yaw

LIFTING BAGS

Bag 1: keep with the crew
  [ ] 2 x padlock  for Base, Nacelle
  [ ] 2 x wrench   for Low flange, High flange, Hub
  [ ] 9 x rag      for High flange, Hub, Yaw deck

Bag 2: lift to Hub (97.5 m)
  [ ] 1.8 kg grease

CHECKLIST

Climb 4 m to Base (4 m)
  Prepare: stopped
    1. [ ] Stop the turbine
           Start: 08:31, for 5 min
           Ties up: 1 x padlock

Climb 20.5 m to Low flange (24.5 m)
  Task: Check the flanges
    2. [ ] Check the low flange
           Start: 08:40, for 15 min
           Needs: stopped, hatch closed
           Uses: 1 x wrench

Climb 25.5 m to High flange (50 m)
  Task: Check the flanges
    3. [ ] Check the high flange
           Start: 08:59, for 15 min
           Needs: stopped, hatch closed
           Uses: 1 x wrench, 2 x rag

Climb 46 m to Nacelle (96 m)
  Prepare: hatch open
    4. [ ] Open the hatch
           Start: 09:21, for 12 min
           Needs: stopped
           Ties up: 1 x padlock

Climb 1.5 m to Hub (97.5 m)
  Task: Grease the pitch
    5. [ ] Grease the bearings
           Start: 09:34, for 40 min
           Needs: hatch open
           Uses: 1.8 kg grease, 6 x rag, 2 x wrench

Descend 1.5 m to Nacelle (96 m)
  Restore: hatch closed
    6. [ ] Close the hatch
           Start: 10:14, for 9 min
           Needs: stopped
           Frees: 1 x padlock

Descend 4 m to Yaw deck (92 m)
  Task: Check the yaw
    7. [ ] Wipe the teeth
           Start: 10:23, for 7 min
           Needs: stopped, hatch closed
           Uses: 1 x rag

Descend 6.75 m to Cable loop (85.25 m)
  Task: Check the yaw
    8. [ ] Look at the cable twist
           Start: 10:31, for 3 min
           Needs: stopped, hatch closed

Descend 81.25 m to Base (4 m)
  Restore: running
    9. [ ] Restart the turbine
           Start: 10:42, for 8 min
           Frees: 1 x padlock

Descend 4 m to the boarding level (0 m) and leave
