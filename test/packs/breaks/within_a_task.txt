WORK PACK: L
4 steps, with 96 m of climbing (the least possible)
Board at 11:00, leave at 12:54, with 126 min to spare
  - Service the cooler

LIFTING BAGS

Bag 1: lift to Base (4 m)
  [ ] 1 x padlock

Bag 2: lift to Nacelle (96 m)
  [ ] 3 x rag
  [ ] 1 x wrench

CHECKLIST

Climb 4 m to Base (4 m)
  Prepare: stopped
    1. [ ] Stop the turbine
           Start: 11:01, for 5 min
           Ties up: 1 x padlock

Climb 92 m to Nacelle (96 m)
  Task: Service the cooler
    2. [ ] Clean the fins
           Start: 11:21, for 20 min
           Needs: stopped
           Uses: 3 x rag

Break at 11:41, for 30 min
  Task: Service the cooler
    3. [ ] Tighten the fan
           Start: 12:11, for 25 min
           Needs: stopped
           Uses: 1 x wrench

Descend 92 m to Base (4 m)
  Restore: running
    4. [ ] Restart the turbine
           Start: 12:46, for 8 min
           Frees: 1 x padlock

Descend 4 m to the boarding level (0 m) and leave


WORK PACK: M
4 steps, with 96 m of climbing (the least possible)
Board at 11:00, leave at 12:24, with 156 min to spare
  - Service the cooler

LIFTING BAGS

Bag 1: lift to Base (4 m)
  [ ] 1 x padlock

Bag 2: lift to Nacelle (96 m)
  [ ] 3 x rag
  [ ] 1 x wrench

CHECKLIST

Climb 4 m to Base (4 m)
  Prepare: stopped
    1. [ ] Stop the turbine
           Start: 11:01, for 5 min
           Ties up: 1 x padlock

Climb 92 m to Nacelle (96 m)
  Task: Service the cooler
    2. [ ] Clean the fins
           Start: 11:21, for 20 min
           Needs: stopped
           Uses: 3 x rag
    3. [ ] Tighten the fan
           Start: 11:41, for 25 min
           Needs: stopped
           Uses: 1 x wrench

Descend 92 m to Base (4 m)
  Restore: running
    4. [ ] Restart the turbine
           Start: 12:16, for 8 min
           Frees: 1 x padlock

Descend 4 m to the boarding level (0 m) and leave
