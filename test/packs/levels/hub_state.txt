WORK PACK: C
7 steps, with 99 m of climbing (the least possible)
  - Slip ring

LIFTING BAGS

Nothing to pack

CHECKLIST

Climb 96 m to Nacelle (96 m)
  Prepare: rotor locked
    1. [ ] Insert the lock pin
  Prepare: hatch open
    2. [ ] Open the hatch
           Needs: rotor locked

Climb 1.5 m to Hub (97.5 m)
  Prepare: pitch isolated
    3. [ ] Open the pitch breaker
           Needs: hatch open

Descend 1.5 m to Nacelle (96 m)
  Task: Slip ring
    4. [ ] Clean the slip ring
           Needs: pitch isolated

Climb 1.5 m to Hub (97.5 m)
  Restore: not pitch isolated
    5. [ ] Close the pitch breaker
           Needs: hatch open

Descend 1.5 m to Nacelle (96 m)
  Restore: hatch closed
    6. [ ] Close the hatch
           Needs: rotor locked
  Restore: rotor free
    7. [ ] Withdraw the lock pin

Descend 96 m to the boarding level (0 m) and leave
