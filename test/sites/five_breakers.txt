level Base: 4 m
level Nacelle: 96 m
ascent 10 s/m
descent 6 s/m
tool padlock
tool racking handle
consumable tag
state Q1 open
  opposite Q1 closed
  at Base
  keeps padlock
  enter Open Q1
    takes 1 min
    uses tag
  undo Close Q1
    takes 1 min
state Q2 open
  opposite Q2 closed
  at Base
  enter Open Q2
    takes 2 min
    uses tag
  undo Close Q2
    takes 1 min
state Q3 open
  opposite Q3 closed
  at Base
  keeps padlock
  enter Open Q3
    takes 3 min
    uses tag
  undo Close Q3
    takes 1 min
state Q4 open
  opposite Q4 closed
  at Base
  keeps padlock
  enter Open Q4
    takes 4 min
    uses tag
  undo Close Q4
    takes 1 min
state Q5 open
  opposite Q5 closed
  at Base
  keeps padlock
  enter Open Q5
    takes 5 min
    uses tag
    uses racking handle
  undo Close Q5
    takes 7 min
task Service the converter
  at Nacelle
  needs Q1 open
  needs Q2 open
  needs Q3 open
  needs Q4 open
  needs Q5 open
  step Change the fans
    takes 30 min
visit C
  window 08:00-09:22
  task Service the converter
