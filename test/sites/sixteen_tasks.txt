# These use the levels and states of examples/library.txt.

task T1
  step Work
    takes 5 min
    at Tower base
  step Work
    takes 10 min
    at Hub
  step Work
    takes 5 min
    at Mid flange

task T2
  step Work
    takes 5 min
    at Yaw deck
    needs brake applied
  step Work
    takes 5 min
    at Mid flange

task T3
  step Work
    takes 5 min
    at Airtight deck
    needs yaw locked
  step Work
    takes 10 min
    at Airtight deck
    needs brake released

task T4
  step Work
    takes 10 min
    at Nacelle
  step Work
    takes 10 min
    at Platform
    needs turbine stopped

task T5
  step Work
    takes 10 min
    at Nacelle
    needs oil pump isolated

task T6
  step Work
    takes 10 min
    at Hub
  step Work
    takes 10 min
    at Hub
    needs yaw locked
  step Work
    takes 5 min
    at Hub
    needs oil pump isolated

task T7
  step Work
    takes 5 min
    at Platform
    needs rotor locked
  step Work
    takes 10 min
    at Yaw deck
    needs oil pump connected
  step Work
    takes 5 min
    at Airtight deck
    needs yaw free

task T8
  step Work
    takes 10 min
    at Mid flange
  step Work
    takes 10 min
    at Airtight deck
    needs brake applied

task T9
  step Work
    takes 5 min
    at Platform

task T10
  step Work
    takes 5 min
    at Airtight deck
    needs yaw free
  step Work
    takes 5 min
    at Tower base

task T11
  step Work
    takes 10 min
    at Platform
    needs yaw locked

task T12
  step Work
    takes 5 min
    at Tower base
  step Work
    takes 5 min
    at Platform
    needs yaw free

task T13
  step Work
    takes 5 min
    at Airtight deck
    needs turbine running

task T14
  step Work
    takes 5 min
    at Hub
    needs turbine stopped
  step Work
    takes 5 min
    at Airtight deck

task T15
  step Work
    takes 10 min
    at Roof
    needs oil pump connected
  step Work
    takes 10 min
    at Platform
    needs brake applied
  step Work
    takes 5 min
    at Platform
    needs brake applied

task T16
  step Work
    takes 10 min
    at Airtight deck
    needs yaw free
