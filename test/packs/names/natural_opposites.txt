WORK PACK: WTG #3
7 steps, with 96 m of climbing (the least possible)
  - Check the bearing

LIFTING BAGS

Nothing to pack

CHECKLIST

Climb 4 m to Base (4 m)
  Prepare: not running
    1. [ ] Stop the turbine

Climb 92 m to Nacelle (96 m)
  Prepare: locked
    2. [ ] Insert the lock pin
           Needs: not running
  Task: Check the bearing
    3. [ ] Clean the seals
           Needs: locked
  Restore: not locked
    4. [ ] Withdraw the lock pin
           Needs: not running
  Task: Check the bearing
    5. [ ] Listen while the rotor idles
           Needs: not locked, not running

Descend 92 m to Base (4 m)
  Restore: running
    6. [ ] Restart the turbine
  Task: Check the bearing
    7. [ ] Read its temperature under load
           Needs: running

Descend 4 m to the boarding level (0 m) and leave
