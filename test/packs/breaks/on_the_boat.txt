WORK PACK: P
5 steps, with 97.5 m of climbing (the least possible)
Board at 11:00, leave at 12:40, with 140 min to spare
  - Grease the pitch

LIFTING BAGS

Bag 1: keep with the crew
  [ ] 2 x padlock  for Base, Nacelle

Bag 2: lift to Hub (97.5 m)
  [ ] 1.8 kg grease
  [ ] 6 x rag
  [ ] 2 x wrench

CHECKLIST

Climb 4 m to Base (4 m)
  Prepare: stopped
    1. [ ] Stop the turbine
           Start: 11:01, for 5 min
           Ties up: 1 x padlock

Climb 92 m to Nacelle (96 m)
  Prepare: hatch open
    2. [ ] Open the hatch
           Start: 11:21, for 12 min
           Needs: stopped
           Ties up: 1 x padlock

Climb 1.5 m to Hub (97.5 m)
  Task: Grease the pitch
    3. [ ] Grease the bearings
           Start: 11:34, for 40 min
           Needs: hatch open
           Uses: 1.8 kg grease, 6 x rag, 2 x wrench

Descend 1.5 m to Nacelle (96 m)
  Restore: hatch closed
    4. [ ] Close the hatch
           Start: 12:14, for 9 min
           Needs: stopped
           Frees: 1 x padlock

Descend 92 m to Base (4 m)
  Restore: running
    5. [ ] Restart the turbine
           Start: 12:32, for 8 min
           Frees: 1 x padlock

Descend 4 m to the boarding level (0 m) and leave


WORK PACK: Q
5 steps, with 97.5 m of climbing (the least possible)
Board at 11:00, leave at 13:10, with 110 min to spare
  - Grease the pitch

LIFTING BAGS

Bag 1: keep with the crew
  [ ] 2 x padlock  for Base, Nacelle

Bag 2: lift to Hub (97.5 m)
  [ ] 1.8 kg grease
  [ ] 6 x rag
  [ ] 2 x wrench

CHECKLIST

Climb 4 m to Base (4 m)
  Prepare: stopped
    1. [ ] Stop the turbine
           Start: 11:01, for 5 min
           Ties up: 1 x padlock

Climb 92 m to Nacelle (96 m)
  Prepare: hatch open
    2. [ ] Open the hatch
           Start: 11:21, for 12 min
           Needs: stopped
           Ties up: 1 x padlock

Climb 1.5 m to Hub (97.5 m)
  Task: Grease the pitch
    3. [ ] Grease the bearings
           Start: 11:34, for 40 min
           Needs: hatch open
           Uses: 1.8 kg grease, 6 x rag, 2 x wrench

Descend 1.5 m to Nacelle (96 m)
  Restore: hatch closed
    4. [ ] Close the hatch
           Start: 12:14, for 9 min
           Needs: stopped
           Frees: 1 x padlock

Break at 12:23, for 30 min

Descend 92 m to Base (4 m)
  Restore: running
    5. [ ] Restart the turbine
           Start: 13:02, for 8 min
           Frees: 1 x padlock

Descend 4 m to the boarding level (0 m) and leave
