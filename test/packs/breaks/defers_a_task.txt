WORK PACK: D
1 step, with 96 m of climbing (the least possible)
Board at 11:00, leave at 12:10, with 19 min to spare
  - Sample the oil

DEFERRED
  - Test the hoist (1 min over)

LIFTING BAGS

Nothing to pack

CHECKLIST

Climb 96 m to Nacelle (96 m)
  Task: Sample the oil
    1. [ ] Draw a sample
           Start: 11:16, for 16 min

Break at 11:32, for 30 min

Descend 96 m to the boarding level (0 m) and leave


WORK PACK: E
1 step, with 96 m of climbing (the least possible)
Board at 11:00, leave at 11:40, with 20 min to spare
  - Sample the oil

DEFERRED
  - Test the hoist (30 min over)

LIFTING BAGS

Nothing to pack

CHECKLIST

Climb 96 m to Nacelle (96 m)
  Task: Sample the oil
    1. [ ] Draw a sample
           Start: 11:16, for 16 min

Descend 96 m to the boarding level (0 m) and leave
