WORK PACK: T
1 step, with 96 m of climbing (the least possible)
Board at 11:00, leave at 11:51, with 189 min to spare
  - Read the gauges

LIFTING BAGS

Nothing to pack

CHECKLIST

Climb 96 m to Nacelle (96 m)
  Task: Read the gauges
    1. [ ] Note each reading
           Start: 11:16, for 10 min

Break at 11:26, for 15 min

Descend 96 m to the boarding level (0 m) and leave
