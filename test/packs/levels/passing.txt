WORK PACK: E
1 step, with 101 m of climbing (the least possible)
  - Light

LIFTING BAGS

Bag 1: lift to Roof (101 m)
  [ ] 2 x rag
  [ ] 0.5 l cleaner

CHECKLIST

Climb 101 m to Roof (101 m)
  Task: Light
    1. [ ] Clean the aviation light
           Uses: 2 x rag, 0.5 l cleaner

Descend 101 m to the boarding level (0 m) and leave
