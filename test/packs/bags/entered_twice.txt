WORK PACK: A
7 steps, with 96 m of climbing (the least possible)
  - Align the coupling

LIFTING BAGS

Bag 1: lift to Nacelle (96 m)
  [ ] 2 x seal
  [ ] 0.35 l oil
  [ ] 3 x jack
  [ ] 3 x wrench

CHECKLIST

Climb 96 m to Nacelle (96 m)
  Prepare: rotor locked
    1. [ ] Insert the pin and seal it
           Uses: 1 x seal, 0.125 l oil
  Task: Align the coupling
    2. [ ] Slacken the feet
           Needs: rotor locked
           Uses: 2 x wrench
           Ties up: 2 x jack
  Restore: rotor free
    3. [ ] Withdraw the pin
  Task: Align the coupling
    4. [ ] Measure the run-out
           Needs: rotor free
           Uses: 2 x wrench, 1 x jack
  Prepare: rotor locked
    5. [ ] Insert the pin and seal it
           Uses: 1 x seal, 0.125 l oil
  Task: Align the coupling
    6. [ ] Tighten the feet
           Needs: rotor locked
           Uses: 3 x wrench, 0.1 l oil
           Frees: 2 x jack
  Restore: rotor free
    7. [ ] Withdraw the pin

Descend 96 m to the boarding level (0 m) and leave
