WORK PACK: Ø1
1 step, with 0 m of climbing (the least possible)
  - Look

LIFTING BAGS

Nothing to pack

CHECKLIST

Go to Platform (0 m)
  Task: Look
    1. [ ] Look around

Go to the boarding level (0 m) and leave
