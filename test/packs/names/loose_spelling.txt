WORK PACK: Ø7
2 steps, with 0 m of climbing (the least possible)
  - Check the davit

LIFTING BAGS

Bag 1: lift to Davit (0 m)
  [ ] 2 x rag

CHECKLIST

Go to Platform (0 m)
  Task: Check the davit
    1. [ ] Fetch pendant #2 # the yellow one

Go to Davit (0 m)
  Task: Check the davit
    2. [ ] Wipe the wire
           Uses: 2 x rag

Go to the boarding level (0 m) and leave
