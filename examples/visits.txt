visit HT-03
  task Grease the pitch bearings
  task Grease the main bearing

visit HT-07
  task Grease the pitch bearings
  task Grease the main bearing
  task Check the blade bolts
  task Replace the brake pads
  task Change the oil filter
  task Sample the gear oil
  task Measure drivetrain vibration
  task Inspect the wind sensors
  task Grease the yaw ring
  task Check the tower bolts
  task Inspect the foundation

visit HT-11
  window 08:30-13:00
  task Grease the pitch bearings
  task Grease the main bearing
  task Check the blade bolts
  must Replace the brake pads
  task Change the oil filter
  task Sample the gear oil
  task Measure drivetrain vibration
  task Inspect the wind sensors
  task Grease the yaw ring
  task Check the tower bolts
  task Inspect the foundation
