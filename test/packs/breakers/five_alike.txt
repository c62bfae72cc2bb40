WORK PACK: C
11 steps, with 96 m of climbing (the least possible)
Board at 08:00, leave at 09:22, with 0 min to spare
  - Service the converter

LIFTING BAGS

Bag 1: lift to Base (4 m)
  [ ] 4 x padlock
  [ ] 5 x tag
  [ ] 1 x racking handle

CHECKLIST

Climb 4 m to Base (4 m)
  Prepare: Q5 open
     1. [ ] Open Q5
            Start: 08:01, for 5 min
            Uses: 1 x tag, 1 x racking handle
            Ties up: 1 x padlock
  Prepare: Q4 open
     2. [ ] Open Q4
            Start: 08:06, for 4 min
            Uses: 1 x tag
            Ties up: 1 x padlock
  Prepare: Q3 open
     3. [ ] Open Q3
            Start: 08:10, for 3 min
            Uses: 1 x tag
            Ties up: 1 x padlock
  Prepare: Q2 open
     4. [ ] Open Q2
            Start: 08:13, for 2 min
            Uses: 1 x tag
  Prepare: Q1 open
     5. [ ] Open Q1
            Start: 08:15, for 1 min
            Uses: 1 x tag
            Ties up: 1 x padlock

Climb 92 m to Nacelle (96 m)
  Task: Service the converter
     6. [ ] Change the fans
            Start: 08:31, for 30 min
            Needs: Q1 open, Q2 open, Q3 open, Q4 open, Q5 open

Descend 92 m to Base (4 m)
  Restore: Q1 closed
     7. [ ] Close Q1
            Start: 09:11, for 1 min
            Frees: 1 x padlock
  Restore: Q2 closed
     8. [ ] Close Q2
            Start: 09:12, for 1 min
  Restore: Q3 closed
     9. [ ] Close Q3
            Start: 09:13, for 1 min
            Frees: 1 x padlock
  Restore: Q4 closed
    10. [ ] Close Q4
            Start: 09:14, for 1 min
            Frees: 1 x padlock
  Restore: Q5 closed
    11. [ ] Close Q5
            Start: 09:15, for 7 min
            Frees: 1 x padlock

Descend 4 m to the boarding level (0 m) and leave
