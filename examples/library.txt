# A sample library. It shows the format, and isn't a real turbine's service manual.

level Airtight deck: -6 m
level Platform: 0 m
level Tower base: 4 m
level Mid flange: 48 m
level Yaw deck: 92 m
level Nacelle: 96 m
level Hub: 97.5 m
  needs hub hatch open
level Roof: 101 m
  needs roof hatch open

ascent 10 s/m
descent 6 s/m

tool padlock
tool torque wrench
tool grease gun
tool hydraulic tensioner
tool inspection lamp
tool multimeter
tool vibration sensor

consumable bearing grease: kg
consumable gear oil: l
consumable rag
consumable oil filter
consumable brake pad
consumable sample bottle

state turbine stopped
  opposite turbine running
  at Tower base
  keeps padlock
  enter Stop the turbine and switch to local control
    takes 5 min
  enter Padlock the control switch
    takes 2 min
  undo Remove the padlock and restart the turbine
    takes 8 min

state brake applied
  opposite brake released
  at Nacelle
  needs turbine stopped
  enter Apply the rotor brake
    takes 2 min
  undo Release the rotor brake
    takes 2 min

state rotor locked
  opposite rotor free
  at Nacelle
  needs turbine stopped
  keeps padlock
  enter Insert the rotor lock pin and padlock it
    takes 8 min
    needs brake applied
  undo Withdraw the rotor lock pin
    takes 6 min
    needs brake applied

state yaw locked
  opposite yaw free
  at Yaw deck
  needs turbine stopped
  keeps padlock
  enter Isolate the yaw drives and padlock the breaker
    takes 4 min
  undo Reconnect the yaw drives
    takes 3 min

state oil pump isolated
  opposite oil pump connected
  needs turbine stopped
  at Tower base
  keeps padlock
  enter Open the oil pump's breaker and padlock it
    takes 3 min
  enter Test that the pump is dead
    takes 4 min
    at Nacelle
    uses multimeter
  undo Close the oil pump's breaker
    takes 3 min

state hub hatch open
  opposite hub hatch closed
  at Nacelle
  needs rotor locked
  enter Open the hub hatch and latch it
    takes 5 min
  undo Check that the hub is clear, and close its hatch
    takes 6 min

state roof hatch open
  opposite roof hatch closed
  at Nacelle
  needs rotor locked
  needs yaw locked
  enter Clip on and open the roof hatch
    takes 5 min
  undo Close the roof hatch
    takes 3 min

task Grease the pitch bearings
  at Hub
  needs hub hatch open
  step Wipe the seals and empty the grease collectors
    takes 20 min
    uses rag: 6
  step Grease all three bearings
    takes 35 min
    uses grease gun: 2
    uses bearing grease: 1.8 kg

task Grease the main bearing
  at Nacelle
  needs turbine stopped
  needs rotor free
  needs brake released
  step Grease the bearing while the rotor idles
    takes 20 min
    uses grease gun
    uses bearing grease: 2.4 kg
    uses rag: 2

task Check the blade bolts
  at Hub
  needs hub hatch open
  uses inspection lamp
  step Check the tension of every tenth bolt
    takes 60 min
    uses hydraulic tensioner

task Replace the brake pads
  at Nacelle
  needs rotor locked
  needs brake released
  step Remove the worn pads
    takes 20 min
  step Fit the new pads and torque the holders
    takes 30 min
    uses brake pad: 4
    uses torque wrench

task Change the oil filter
  at Nacelle
  needs oil pump isolated
  step Replace the filter element
    takes 20 min
    uses oil filter
    uses rag: 4
  step Top up the gearbox
    takes 10 min
    uses gear oil: 5 l

task Sample the gear oil
  at Nacelle
  needs turbine stopped
  step Draw a sample and label it
    takes 10 min
    uses sample bottle

task Measure drivetrain vibration
  at Nacelle
  needs turbine stopped
  keeps vibration sensor: 3
  step Mount the sensors
    takes 15 min
    needs rotor locked
  step Record five minutes of idling
    takes 10 min
    needs rotor free
    needs brake released
  step Remove the sensors
    takes 10 min
    needs rotor locked

task Inspect the wind sensors
  needs turbine stopped
  step Clean and align the wind sensors
    takes 20 min
    at Roof
    needs roof hatch open
    uses rag
  step Compare both readings on the controller
    takes 5 min
    at Tower base

task Grease the yaw ring
  at Yaw deck
  needs turbine stopped
  step Grease the teeth
    takes 20 min
    needs yaw locked
    uses grease gun
    uses bearing grease: 0.75 kg
  step Yaw one full turn to spread the grease
    takes 15 min
    needs yaw free

task Check the tower bolts
  needs turbine stopped
  uses torque wrench: 2
  step Check the bottom flange
    takes 15 min
    at Tower base
  step Check the middle flange
    takes 15 min
    at Mid flange
  step Check the top flange
    takes 15 min
    at Yaw deck
    needs yaw locked

task Inspect the foundation
  step Look for water and corrosion
    takes 15 min
    at Airtight deck
    uses inspection lamp: 2
  step Check the davit crane's mounting
    takes 10 min
    at Platform
