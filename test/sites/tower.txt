level Base: 4 m
level Low flange: 24.5 m
level High flange: 50 m
level Cable loop: 85.25 m
level Yaw deck: 92 m
level Nacelle: 96 m
level Hub: 97.5 m
  needs hatch open
ascent 10 s/m
descent 6 s/m
tool padlock
tool wrench
consumable rag
consumable grease: kg
state stopped
  opposite running
  at Base
  keeps padlock
  enter Stop the turbine
    takes 5 min
  undo Restart the turbine
    takes 8 min
state hatch open
  opposite hatch closed
  at Nacelle
  needs stopped
  keeps padlock
  enter Open the hatch
    takes 12 min
  undo Close the hatch
    takes 9 min
task Grease the pitch
  at Hub
  step Grease the bearings
    takes 40 min
    uses grease: 1.8 kg
    uses rag: 6
    uses wrench: 2
task Check the flanges
  needs stopped
  needs hatch closed
  uses wrench
  step Check the low flange
    at Low flange
    takes 15 min
  step Check the high flange
    at High flange
    takes 15 min
    uses rag: 2
task Check the yaw
  needs stopped
  needs hatch closed
  step Wipe the teeth
    at Yaw deck
    takes 7 min
    uses rag
  step Look at the cable twist
    at Cable loop
    takes 3 min
task Service the cooler
  at Nacelle
  needs stopped
  step Clean the fins
    takes 20 min
    uses rag: 3
  step Tighten the fan
    takes 25 min
    uses wrench
task Read the gauges
  at Nacelle
  step Note each reading
    takes 10 min
