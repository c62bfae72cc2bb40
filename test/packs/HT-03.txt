WORK PACK: HT-03
12 steps, with 97.5 m of climbing (the least possible)
  - Grease the pitch bearings
  - Grease the main bearing

LIFTING BAGS

Bag 1: keep with the crew
  [ ] 2 x padlock            for Tower base, Nacelle
  [ ] 2 x grease gun         for Nacelle, Hub
  [ ] 4.2 kg bearing grease  for Nacelle, Hub
  [ ] 8 x rag                for Nacelle, Hub

CHECKLIST

Climb 4 m to Tower base (4 m)
  Prepare: turbine stopped
     1. [ ] Stop the turbine and switch to local control
            Ties up: 1 x padlock
     2. [ ] Padlock the control switch

Climb 92 m to Nacelle (96 m)
  Task: Grease the main bearing
     3. [ ] Grease the bearing while the rotor idles
            Needs: turbine stopped, rotor free, brake released
            Uses: 1 x grease gun, 2.4 kg bearing grease, 2 x rag
  Prepare: brake applied
     4. [ ] Apply the rotor brake
            Needs: turbine stopped
  Prepare: rotor locked
     5. [ ] Insert the rotor lock pin and padlock it
            Needs: turbine stopped, brake applied
            Ties up: 1 x padlock
  Prepare: hub hatch open
     6. [ ] Open the hub hatch and latch it
            Needs: rotor locked

Climb 1.5 m to Hub (97.5 m)
  Task: Grease the pitch bearings
     7. [ ] Wipe the seals and empty the grease collectors
            Needs: hub hatch open
            Uses: 6 x rag
     8. [ ] Grease all three bearings
            Needs: hub hatch open
            Uses: 2 x grease gun, 1.8 kg bearing grease

Descend 1.5 m to Nacelle (96 m)
  Restore: hub hatch closed
     9. [ ] Check that the hub is clear, and close its hatch
            Needs: rotor locked
  Restore: rotor free
    10. [ ] Withdraw the rotor lock pin
            Needs: turbine stopped, brake applied
            Frees: 1 x padlock
  Restore: brake released
    11. [ ] Release the rotor brake
            Needs: turbine stopped

Descend 92 m to Tower base (4 m)
  Restore: turbine running
    12. [ ] Remove the padlock and restart the turbine
            Frees: 1 x padlock

Descend 4 m to the boarding level (0 m) and leave
