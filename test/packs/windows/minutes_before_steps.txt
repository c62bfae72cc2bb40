WORK PACK: F
12 steps, with 96 m of climbing (the least possible)
Board at 07:00, leave at 08:34, with 206 min to spare
  - Service the coupling
  - Service the slip ring

LIFTING BAGS

Nothing to pack

CHECKLIST

Climb 96 m to Nacelle (96 m)
  Prepare: rotor turning
     1. [ ] Engage the turning gear
            Start: 07:07, for 1 min
            Needs: rotor free
     2. [ ] Start its motor
            Start: 07:08, for 1 min
            Needs: rotor free
  Task: Service the slip ring
     3. [ ] Watch for sparks
            Start: 07:09, for 5 min
            Needs: rotor turning
  Restore: rotor still
     4. [ ] Stop and disengage it
            Start: 07:14, for 1 min
            Needs: rotor free
  Prepare: rotor locked
     5. [ ] Insert the pin
            Start: 07:15, for 10 min
  Task: Service the slip ring
     6. [ ] Change the brushes
            Start: 07:25, for 25 min
            Needs: rotor locked
  Task: Service the coupling
     7. [ ] Torque the coupling
            Start: 07:50, for 20 min
            Needs: rotor locked
  Restore: rotor free
     8. [ ] Withdraw the pin
            Start: 08:10, for 10 min
  Prepare: rotor turning
     9. [ ] Engage the turning gear
            Start: 08:20, for 1 min
            Needs: rotor free
    10. [ ] Start its motor
            Start: 08:21, for 1 min
            Needs: rotor free
  Task: Service the coupling
    11. [ ] Measure its run-out
            Start: 08:22, for 5 min
            Needs: rotor turning
  Restore: rotor still
    12. [ ] Stop and disengage it
            Start: 08:27, for 1 min
            Needs: rotor free

Descend 96 m to the boarding level (0 m) and leave


WORK PACK: G
11 steps, with 96 m of climbing (the least possible)
  - Service the slip ring
  - Service the coupling

LIFTING BAGS

Nothing to pack

CHECKLIST

Climb 96 m to Nacelle (96 m)
  Prepare: rotor locked
     1. [ ] Insert the pin
  Task: Service the coupling
     2. [ ] Torque the coupling
            Needs: rotor locked
  Restore: rotor free
     3. [ ] Withdraw the pin
  Prepare: rotor turning
     4. [ ] Engage the turning gear
            Needs: rotor free
     5. [ ] Start its motor
            Needs: rotor free
  Task: Service the coupling
     6. [ ] Measure its run-out
            Needs: rotor turning
  Task: Service the slip ring
     7. [ ] Watch for sparks
            Needs: rotor turning
  Restore: rotor still
     8. [ ] Stop and disengage it
            Needs: rotor free
  Prepare: rotor locked
     9. [ ] Insert the pin
  Task: Service the slip ring
    10. [ ] Change the brushes
            Needs: rotor locked
  Restore: rotor free
    11. [ ] Withdraw the pin

Descend 96 m to the boarding level (0 m) and leave
