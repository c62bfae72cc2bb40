WORK PACK: HT-07
45 steps, with 107 m of climbing (the least possible)
  - Grease the pitch bearings
  - Grease the main bearing
  - Check the blade bolts
  - Replace the brake pads
  - Change the oil filter
  - Sample the gear oil
  - Measure drivetrain vibration
  - Inspect the wind sensors
  - Grease the yaw ring
  - Check the tower bolts
  - Inspect the foundation

LIFTING BAGS

Bag 1: keep with the crew
  [ ] 2 x inspection lamp     for Airtight deck, Hub
  [ ] 4 x padlock             for Tower base, Yaw deck, Nacelle
  [ ] 2 x torque wrench       for Tower base, Mid flange, Yaw deck, Nacelle
  [ ] 2 x grease gun          for Yaw deck, Nacelle, Hub
  [ ] 4.95 kg bearing grease  for Yaw deck, Nacelle, Hub
  [ ] 13 x rag                for Nacelle, Hub, Roof

Bag 2: lift to Nacelle (96 m)
  [ ] 1 x sample bottle
  [ ] 1 x multimeter
  [ ] 1 x oil filter
  [ ] 5 l gear oil
  [ ] 3 x vibration sensor
  [ ] 4 x brake pad

Bag 3: lift to Hub (97.5 m)
  [ ] 1 x hydraulic tensioner

CHECKLIST

Descend 6 m to Airtight deck (-6 m)
  Task: Inspect the foundation
     1. [ ] Look for water and corrosion
            Uses: 2 x inspection lamp

Climb 6 m to Platform (0 m)
  Task: Inspect the foundation
     2. [ ] Check the davit crane's mounting

Climb 4 m to Tower base (4 m)
  Prepare: turbine stopped
     3. [ ] Stop the turbine and switch to local control
            Ties up: 1 x padlock
     4. [ ] Padlock the control switch
  Task: Check the tower bolts
     5. [ ] Check the bottom flange
            Needs: turbine stopped
            Uses: 2 x torque wrench
  Prepare: oil pump isolated
     6. [ ] Open the oil pump's breaker and padlock it
            Needs: turbine stopped
            Ties up: 1 x padlock

Climb 44 m to Mid flange (48 m)
  Task: Check the tower bolts
     7. [ ] Check the middle flange
            Needs: turbine stopped
            Uses: 2 x torque wrench

Climb 44 m to Yaw deck (92 m)
  Prepare: yaw locked
     8. [ ] Isolate the yaw drives and padlock the breaker
            Needs: turbine stopped
            Ties up: 1 x padlock
  Task: Check the tower bolts
     9. [ ] Check the top flange
            Needs: turbine stopped, yaw locked
            Uses: 2 x torque wrench
  Task: Grease the yaw ring
    10. [ ] Grease the teeth
            Needs: turbine stopped, yaw locked
            Uses: 1 x grease gun, 0.75 kg bearing grease
  Restore: yaw free
    11. [ ] Reconnect the yaw drives
            Needs: turbine stopped
            Frees: 1 x padlock
  Task: Grease the yaw ring
    12. [ ] Yaw one full turn to spread the grease
            Needs: turbine stopped, yaw free
  Prepare: yaw locked
    13. [ ] Isolate the yaw drives and padlock the breaker
            Needs: turbine stopped
            Ties up: 1 x padlock

Climb 4 m to Nacelle (96 m)
  Task: Grease the main bearing
    14. [ ] Grease the bearing while the rotor idles
            Needs: turbine stopped, rotor free, brake released
            Uses: 1 x grease gun, 2.4 kg bearing grease, 2 x rag
  Task: Sample the gear oil
    15. [ ] Draw a sample and label it
            Needs: turbine stopped
            Uses: 1 x sample bottle
  Prepare: oil pump isolated
    16. [ ] Test that the pump is dead
            Needs: turbine stopped
            Uses: 1 x multimeter
  Task: Change the oil filter
    17. [ ] Replace the filter element
            Needs: oil pump isolated
            Uses: 1 x oil filter, 4 x rag
    18. [ ] Top up the gearbox
            Needs: oil pump isolated
            Uses: 5 l gear oil
  Prepare: brake applied
    19. [ ] Apply the rotor brake
            Needs: turbine stopped
  Prepare: rotor locked
    20. [ ] Insert the rotor lock pin and padlock it
            Needs: turbine stopped, brake applied
            Ties up: 1 x padlock
  Task: Measure drivetrain vibration
    21. [ ] Mount the sensors
            Needs: turbine stopped, rotor locked
            Ties up: 3 x vibration sensor
  Restore: rotor free
    22. [ ] Withdraw the rotor lock pin
            Needs: turbine stopped, brake applied
            Frees: 1 x padlock
  Restore: brake released
    23. [ ] Release the rotor brake
            Needs: turbine stopped
  Task: Measure drivetrain vibration
    24. [ ] Record five minutes of idling
            Needs: turbine stopped, rotor free, brake released
  Prepare: brake applied
    25. [ ] Apply the rotor brake
            Needs: turbine stopped
  Prepare: rotor locked
    26. [ ] Insert the rotor lock pin and padlock it
            Needs: turbine stopped, brake applied
            Ties up: 1 x padlock
  Task: Measure drivetrain vibration
    27. [ ] Remove the sensors
            Needs: turbine stopped, rotor locked
            Frees: 3 x vibration sensor
  Prepare: hub hatch open
    28. [ ] Open the hub hatch and latch it
            Needs: rotor locked
  Prepare: roof hatch open
    29. [ ] Clip on and open the roof hatch
            Needs: rotor locked, yaw locked

Climb 1.5 m to Hub (97.5 m)
  Task: Grease the pitch bearings
    30. [ ] Wipe the seals and empty the grease collectors
            Needs: hub hatch open
            Uses: 6 x rag
    31. [ ] Grease all three bearings
            Needs: hub hatch open
            Uses: 2 x grease gun, 1.8 kg bearing grease
  Task: Check the blade bolts
    32. [ ] Check the tension of every tenth bolt
            Needs: hub hatch open
            Uses: 1 x inspection lamp, 1 x hydraulic tensioner

Climb 3.5 m to Roof (101 m)
  Task: Inspect the wind sensors
    33. [ ] Clean and align the wind sensors
            Needs: turbine stopped, roof hatch open
            Uses: 1 x rag

Descend 5 m to Nacelle (96 m)
  Restore: brake released
    34. [ ] Release the rotor brake
            Needs: turbine stopped
  Task: Replace the brake pads
    35. [ ] Remove the worn pads
            Needs: rotor locked, brake released
    36. [ ] Fit the new pads and torque the holders
            Needs: rotor locked, brake released
            Uses: 4 x brake pad, 1 x torque wrench
  Restore: hub hatch closed
    37. [ ] Check that the hub is clear, and close its hatch
            Needs: rotor locked
  Restore: roof hatch closed
    38. [ ] Close the roof hatch
            Needs: rotor locked, yaw locked
  Prepare: brake applied
    39. [ ] Apply the rotor brake
            Needs: turbine stopped
  Restore: rotor free
    40. [ ] Withdraw the rotor lock pin
            Needs: turbine stopped, brake applied
            Frees: 1 x padlock
  Restore: brake released
    41. [ ] Release the rotor brake
            Needs: turbine stopped

Descend 4 m to Yaw deck (92 m)
  Restore: yaw free
    42. [ ] Reconnect the yaw drives
            Needs: turbine stopped
            Frees: 1 x padlock

Descend 88 m to Tower base (4 m)
  Task: Inspect the wind sensors
    43. [ ] Compare both readings on the controller
            Needs: turbine stopped
  Restore: oil pump connected
    44. [ ] Close the oil pump's breaker
            Needs: turbine stopped
            Frees: 1 x padlock
  Restore: turbine running
    45. [ ] Remove the padlock and restart the turbine
            Frees: 1 x padlock

Descend 4 m to the boarding level (0 m) and leave
