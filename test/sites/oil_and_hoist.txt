level Base: 4 m
level Nacelle: 96 m
ascent 10 s/m
descent 5 s/m
task Sample the oil
  step Draw a sample
    at Nacelle
    takes 16 min
task Test the hoist
  step Run the hoist
    at Base
    takes 20 min
