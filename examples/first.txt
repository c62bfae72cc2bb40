level Tower base: 4 m
level Nacelle: 96 m
tool wrench
consumable rag

state turbine stopped
  opposite turbine running
  at Tower base
  enter Stop the turbine
  undo Restart the turbine

task Change the oil filter
  at Nacelle
  needs turbine stopped
  step Replace the filter element
    uses wrench
    uses rag: 4

task Sample the oil
  at Nacelle
  needs turbine stopped
  step Draw a sample
    uses wrench
    uses rag

visit HT-01
  task Change the oil filter
  task Sample the oil
