# The rotor is indexed before it's locked, and indexing needs the turbine running. Y1 to N3 are
# breakers.

level Base: 4 m
level Yaw: 92 m
level Nacelle: 96 m
level Hub: 98 m

state stopped
  at Base
  enter Enter it
    takes 5 min
  undo Undo it
    takes 5 min

state braked
  at Nacelle
  needs stopped
  enter Enter it
    takes 5 min
  undo Undo it
    takes 5 min

state indexed
  at Nacelle
  enter Enter it
    takes 5 min
    needs not stopped
  undo Undo it
    takes 5 min

state locked
  at Nacelle
  needs stopped
  enter Enter it
    takes 5 min
    needs braked
    needs indexed
  undo Undo it
    takes 5 min
    needs braked

state hatch
  at Nacelle
  needs locked
  enter Enter it
    takes 5 min
  undo Undo it
    takes 5 min

state Y1
  at Yaw
  needs stopped
  enter Enter it
    takes 5 min
  undo Undo it
    takes 5 min

state Y2
  at Yaw
  needs stopped
  enter Enter it
    takes 5 min
  undo Undo it
    takes 5 min

state Y3
  at Yaw
  needs stopped
  enter Enter it
    takes 5 min
  undo Undo it
    takes 5 min

state B1
  at Base
  needs stopped
  enter Enter it
    takes 5 min
  undo Undo it
    takes 5 min

state B2
  at Base
  needs stopped
  enter Enter it
    takes 5 min
  undo Undo it
    takes 5 min

state B3
  at Base
  needs stopped
  enter Enter it
    takes 5 min
  undo Undo it
    takes 5 min

state N1
  at Nacelle
  needs stopped
  enter Enter it
    takes 5 min
  undo Undo it
    takes 5 min

state N2
  at Nacelle
  needs stopped
  enter Enter it
    takes 5 min
  undo Undo it
    takes 5 min

state N3
  at Nacelle
  needs stopped
  enter Enter it
    takes 5 min
  undo Undo it
    takes 5 min

task A
  step Work
    takes 5 min
    at Hub
  step Work
    takes 5 min
    at Nacelle
    needs not indexed

task B
  step Work
    takes 5 min
    at Base
  step Work
    takes 5 min
    at Yaw
    needs N3
    needs Y1

task C
  step Work
    takes 5 min
    at Hub
    needs N2
    needs hatch

task D
  step Work
    takes 5 min
    at Base
    needs Y1
  step Work
    takes 5 min
    at Nacelle

task E
  step Work
    takes 5 min
    at Yaw
    needs B3
    needs locked
  step Work
    takes 5 min
    at Base
    needs B1
    needs Y1

task F
  step Work
    takes 5 min
    at Nacelle
    needs stopped
  step Work
    takes 5 min
    at Nacelle
    needs not indexed
  step Work
    takes 5 min
    at Nacelle
    needs not Y1

task G
  step Work
    takes 5 min
    at Yaw
    needs B2

task H
  step Work
    takes 5 min
    at Hub
    needs N1
    needs B2
    needs N3
    needs hatch
  step Work
    takes 5 min
    at Hub
    needs Y3
    needs Y2

visit Untimed
  must A
  must B
  must C
  must D
  must E
  must F
  must G
  must H

visit Timed
  window 08:00-14:30
  ascent 10 s/m
  descent 6 s/m
  must A
  must B
  must C
  must D
  must E
  must F
  must G
  must H
