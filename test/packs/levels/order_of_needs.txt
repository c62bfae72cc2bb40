WORK PACK: B
6 steps, with 101 m of climbing (the least possible)
  - Sensors

LIFTING BAGS

Nothing to pack

CHECKLIST

Climb 4 m to Base (4 m)
  Prepare: turbine stopped
    1. [ ] Stop the turbine

Climb 88 m to Yaw deck (92 m)
  Prepare: yaw locked
    2. [ ] Lock the yaw

Climb 9 m to Roof (101 m)
  Task: Sensors
    3. [ ] Clean the vane
           Needs: turbine stopped, crane stowed, yaw locked
    4. [ ] Align the vane
           Needs: turbine stopped, yaw locked, crane stowed

Descend 9 m to Yaw deck (92 m)
  Restore: not yaw locked
    5. [ ] Unlock the yaw

Descend 88 m to Base (4 m)
  Restore: not turbine stopped
    6. [ ] Restart the turbine

Descend 4 m to the boarding level (0 m) and leave
