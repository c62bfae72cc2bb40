WORK PACK: D
8 steps, with 100.5 m of climbing (the least possible)
  - Batteries
  - Listen

LIFTING BAGS

Nothing to pack

CHECKLIST

Climb 4 m to Base (4 m)
  Task: Listen
    1. [ ] Start idling

Climb 91 m to Bedplate (95 m)
  Task: Listen
    2. [ ] Listen to the main bearing
           Needs: rotor free

Descend 3 m to Yaw deck (92 m)
  Task: Batteries
    3. [ ] Note the charger's reading

Climb 4 m to Nacelle (96 m)
  Prepare: rotor locked
    4. [ ] Insert the lock pin
  Prepare: hatch open
    5. [ ] Open the hatch
           Needs: rotor locked

Climb 1.5 m to Hub (97.5 m)
  Task: Batteries
    6. [ ] Read the battery labels
           Needs: hatch open

Descend 1.5 m to Nacelle (96 m)
  Restore: hatch closed
    7. [ ] Close the hatch
           Needs: rotor locked
  Restore: rotor free
    8. [ ] Withdraw the lock pin

Descend 96 m to the boarding level (0 m) and leave
