// What goes in the lifting bags.
import server/scenarios
import ../helpers { library }
import ../main { printed_for, refused, run_on, saved_pack }

const example_visits: Str = embed "../../examples/visits.txt"

test "HT-07 sails with all three of its bags" with scenarios {
  expect printed_for(library, example_visits).contains("""
    LIFTING BAGS

    Bag 1: keep with the crew
      [ ] 2 x inspection lamp     for Airtight deck, Hub
      [ ] 4 x padlock             for Tower base, Yaw deck, Nacelle
      [ ] 2 x torque wrench       for Tower base, Mid flange, Yaw deck, Nacelle
      [ ] 2 x grease gun          for Yaw deck, Nacelle, Hub
      [ ] 4.95 kg bearing grease  for Yaw deck, Nacelle, Hub
      [ ] 13 x rag                for Nacelle, Hub, Roof

    Bag 2: lift to Nacelle (96 m)
      [ ] 1 x sample bottle
      [ ] 1 x multimeter
      [ ] 1 x oil filter
      [ ] 5 l gear oil
      [ ] 3 x vibration sensor
      [ ] 4 x brake pad

    Bag 3: lift to Hub (97.5 m)
      [ ] 1 x hydraulic tensioner

    CHECKLIST
    """)
}

test "a state that's entered twice takes two seals, and a kept jack can't be used" with scenarios {
  site = """
    level Nacelle: 96 m
    tool jack
    tool wrench
    consumable seal
    consumable oil: l
    state rotor locked
      opposite rotor free
      at Nacelle
      enter Insert the pin and seal it
        uses seal
        uses oil: 0.125 l
      undo Withdraw the pin
    task Align the coupling
      at Nacelle
      keeps jack: 2
      uses wrench: 2
      step Slacken the feet
        needs rotor locked
        uses wrench
      step Measure the run-out
        needs rotor free
        uses jack
      step Tighten the feet
        needs rotor locked
        uses wrench: 3
        uses oil: 0.1 l
    visit A
      task Align the coupling
    """
  printed = printed_for(site)
  expect printed.contains("[ ] 2 x seal\n") and printed.contains("[ ] 3 x jack\n")
  expect printed == saved_pack("bags/entered_twice")
}

test "half a brake pad is refused" with scenarios {
  pads = "task Pads\n at Nacelle\n step Fit the pads\n  uses brake pad: 0.5\nvisit H\n task Pads"
  expect run_on(library, pads)
    == refused(1, "visits.txt:4: 'brake pad' has no unit, so it takes a whole number")
}

test "grams aren't converted to kilograms" with scenarios {
  site = """
    level Nacelle: 96 m
    consumable grease: kg
    task Grease
      at Nacelle
      step Grease the bearing
        uses grease: 400 g
    visit G
      task Grease
    """
  expect run_on(site) == refused(1, "site.txt:6: 'grease' takes a quantity in kg")
}
