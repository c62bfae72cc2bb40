WORK PACK: D
1 step, with 6.1 m of climbing (the least possible)
Board at 23:30, leave at 23:57, with 2 min to spare
  - Look for water

DEFERRED
  - Paint the deck (1443 min over)
  - Oil the davit (29 min over)

LIFTING BAGS

Nothing to pack

CHECKLIST

Descend 6.1 m to Sump (-6.1 m)
  Task: Look for water
    1. [ ] Dip the sump
           Start: 23:31, for 20 min

Climb 6.1 m to the boarding level (0 m) and leave


WORK PACK: E
1 step, with 4 m of climbing (the least possible)
Board at 00:00, leave at 00:28, with 1 min to spare
  - Oil the davit

DEFERRED
  - Paint the deck (1439 min over)
  - Look for water (20 min over)

LIFTING BAGS

Nothing to pack

CHECKLIST

Climb 4 m to Deck (4 m)
  Task: Oil the davit
    1. [ ] Oil the slewing ring
           Start: 00:01, for 26 min

Descend 4 m to the boarding level (0 m) and leave
