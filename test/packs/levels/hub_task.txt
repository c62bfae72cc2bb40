WORK PACK: A
5 steps, with 97.5 m of climbing (the least possible)
  - Read labels

LIFTING BAGS

Nothing to pack

CHECKLIST

Climb 96 m to Nacelle (96 m)
  Prepare: rotor locked
    1. [ ] Insert the lock pin
  Prepare: hatch open
    2. [ ] Open the hatch
           Needs: rotor locked

Climb 1.5 m to Hub (97.5 m)
  Task: Read labels
    3. [ ] Read the battery labels
           Needs: hatch open

Descend 1.5 m to Nacelle (96 m)
  Restore: hatch closed
    4. [ ] Close the hatch
           Needs: rotor locked
  Restore: rotor free
    5. [ ] Withdraw the lock pin

Descend 96 m to the boarding level (0 m) and leave
