WORK PACK: HT-11
18 steps, with 97.5 m of climbing (the least possible)
Board at 08:30, leave at 12:59, with 1 min to spare
  - Grease the pitch bearings
  - Grease the main bearing
  - Check the blade bolts
  - Replace the brake pads
  - Sample the gear oil

DEFERRED
  - Change the oil filter (39 min over)
  - Measure drivetrain vibration (52 min over)
  - Inspect the wind sensors (40 min over)
  - Grease the yaw ring (41 min over)
  - Check the tower bolts (51 min over)
  - Inspect the foundation (26 min over)

LIFTING BAGS

Bag 1: keep with the crew
  [ ] 2 x padlock            for Tower base, Nacelle
  [ ] 2 x grease gun         for Nacelle, Hub
  [ ] 4.2 kg bearing grease  for Nacelle, Hub
  [ ] 8 x rag                for Nacelle, Hub

Bag 2: lift to Nacelle (96 m)
  [ ] 1 x sample bottle
  [ ] 4 x brake pad
  [ ] 1 x torque wrench

Bag 3: lift to Hub (97.5 m)
  [ ] 1 x inspection lamp
  [ ] 1 x hydraulic tensioner

CHECKLIST

Climb 4 m to Tower base (4 m)
  Prepare: turbine stopped
     1. [ ] Stop the turbine and switch to local control
            Start: 08:31, for 5 min
            Ties up: 1 x padlock
     2. [ ] Padlock the control switch
            Start: 08:36, for 2 min

Climb 92 m to Nacelle (96 m)
  Task: Grease the main bearing
     3. [ ] Grease the bearing while the rotor idles
            Start: 08:53, for 20 min
            Needs: turbine stopped, rotor free, brake released
            Uses: 1 x grease gun, 2.4 kg bearing grease, 2 x rag
  Task: Sample the gear oil
     4. [ ] Draw a sample and label it
            Start: 09:13, for 10 min
            Needs: turbine stopped
            Uses: 1 x sample bottle
  Prepare: brake applied
     5. [ ] Apply the rotor brake
            Start: 09:23, for 2 min
            Needs: turbine stopped
  Prepare: rotor locked
     6. [ ] Insert the rotor lock pin and padlock it
            Start: 09:25, for 8 min
            Needs: turbine stopped, brake applied
            Ties up: 1 x padlock
  Prepare: hub hatch open
     7. [ ] Open the hub hatch and latch it
            Start: 09:33, for 5 min
            Needs: rotor locked

Climb 1.5 m to Hub (97.5 m)
  Task: Grease the pitch bearings
     8. [ ] Wipe the seals and empty the grease collectors
            Start: 09:39, for 20 min
            Needs: hub hatch open
            Uses: 6 x rag
     9. [ ] Grease all three bearings
            Start: 09:59, for 35 min
            Needs: hub hatch open
            Uses: 2 x grease gun, 1.8 kg bearing grease
  Task: Check the blade bolts
    10. [ ] Check the tension of every tenth bolt
            Start: 10:34, for 60 min
            Needs: hub hatch open
            Uses: 1 x inspection lamp, 1 x hydraulic tensioner

Descend 1.5 m to Nacelle (96 m)
  Restore: brake released
    11. [ ] Release the rotor brake
            Start: 11:34, for 2 min
            Needs: turbine stopped
  Task: Replace the brake pads
    12. [ ] Remove the worn pads
            Start: 11:36, for 20 min
            Needs: rotor locked, brake released
    13. [ ] Fit the new pads and torque the holders
            Start: 11:56, for 30 min
            Needs: rotor locked, brake released
            Uses: 4 x brake pad, 1 x torque wrench
  Restore: hub hatch closed
    14. [ ] Check that the hub is clear, and close its hatch
            Start: 12:26, for 6 min
            Needs: rotor locked
  Prepare: brake applied
    15. [ ] Apply the rotor brake
            Start: 12:32, for 2 min
            Needs: turbine stopped
  Restore: rotor free
    16. [ ] Withdraw the rotor lock pin
            Start: 12:34, for 6 min
            Needs: turbine stopped, brake applied
            Frees: 1 x padlock
  Restore: brake released
    17. [ ] Release the rotor brake
            Start: 12:40, for 2 min
            Needs: turbine stopped

Descend 92 m to Tower base (4 m)
  Restore: turbine running
    18. [ ] Remove the padlock and restart the turbine
            Start: 12:51, for 8 min
            Frees: 1 x padlock

Descend 4 m to the boarding level (0 m) and leave
