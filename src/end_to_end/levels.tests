// What a level's needs do to a pack.
import server/scenarios
import ../helpers { library }
import ../main { printed_for, refused, run_on, saved_pack }

const hub = """
  level Nacelle: 96 m
  level Hub: 97.5 m
    needs hatch open
  state rotor locked
    opposite rotor free
    at Nacelle
    enter Insert the lock pin
    undo Withdraw the lock pin
  state hatch open
    opposite hatch closed
    at Nacelle
    needs rotor locked
    enter Open the hatch
    undo Close the hatch
  """

test "the hub is prepared for a task that doesn't name the hatch" with scenarios {
  site = """
    {hub}
    task Read labels
      at Hub
      step Read the battery labels
    visit A
      task Read labels
    """
  printed = printed_for(site)
  expect printed.contains("Prepare: hatch open") and printed.contains("Restore: hatch closed")
  expect printed == saved_pack("levels/hub_task")
}

test "the library opens a hatch for a task that forgets to name it" with scenarios {
  (level, hatch) = each(("Hub", "hub hatch"), ("Roof", "roof hatch"))
  visits = """
    task Labels
      at {level}
      step Read the labels
    visit A
      task Grease the main bearing
      task Labels
      task Replace the brake pads
    """
  (earlier, some(later)) =
    printed_for(library, visits).cut_text("Read the labels\n") else panic("the step is missing")
  expect earlier.contains("Prepare: rotor locked") and earlier.contains("Prepare: {hatch} open")
  expect later.trim_start().starts_with("Needs: {hatch} open\n")
  expect later.contains("Restore: {hatch} closed") and later.contains("Restore: rotor free")
}

test "a level is prepared for the steps that enter and undo a state too" with scenarios {
  site = """
    {hub}
    state pitch isolated
      at Hub
      enter Open the pitch breaker
      undo Close the pitch breaker
    task Slip ring
      at Nacelle
      needs pitch isolated
      step Clean the slip ring
    visit C
      task Slip ring
    """
  printed = printed_for(site)
  expect printed.contains("Open the pitch breaker\n           Needs: hatch open\n")
  expect printed.contains("Close the pitch breaker\n           Needs: hatch open\n")
  expect printed == saved_pack("levels/hub_state")
}

test "passing the hub on the way to the roof needs nothing" with scenarios {
  site = """
    level Roof: 101 m
    {hub}
    consumable rag
    consumable cleaner: l
    task Light
      at Roof
      step Clean the aviation light
        uses rag: 2.0
        uses cleaner: 0.5 l
    visit E
      task Light
    """
  printed = printed_for(site)
  expect not printed.contains("Prepare:")
  expect printed == saved_pack("levels/passing")
}

test "a level's needs are printed last, and none is repeated" with scenarios {
  site = """
    level Base: 4 m
    level Yaw deck: 92 m
    level Nacelle: 96 m
    level Roof: 101 m
      needs not crane out
      needs yaw locked
      needs turbine stopped
    state turbine stopped
      at Base
      enter Stop the turbine
      undo Restart the turbine
    state yaw locked
      at Yaw deck
      enter Lock the yaw
      undo Unlock the yaw
    state crane out
      opposite crane stowed
      at Nacelle
      enter Swing the crane out
      undo Stow the crane
    task Sensors
      at Roof
      needs turbine stopped
      step Clean the vane
      step Align the vane
        needs yaw locked
    visit B
      task Sensors
    """
  printed = printed_for(site)
  expect printed.contains("Needs: turbine stopped, crane stowed, yaw locked\n")
  expect printed.contains("Needs: turbine stopped, yaw locked, crane stowed\n")
  expect printed == saved_pack("levels/order_of_needs")
}

test "tasks that are opposite only through a level don't interleave to save a climb"
    with scenarios {
  site = """
    level Base: 4 m
    level Yaw deck: 92 m
    level Bedplate: 95 m
    {hub}
    task Batteries
      step Note the charger's reading
        at Yaw deck
      step Read the battery labels
        at Hub
    task Listen
      step Start idling
        at Base
      step Listen to the main bearing
        at Bedplate
        needs rotor free
    visit D
      task Batteries
      task Listen
    """
  printed = printed_for(site)
  expect printed.contains("Descend 3 m to Yaw deck (92 m)\n  Task: Batteries\n")
  expect printed == saved_pack("levels/rivals")
}

test "a task that contradicts its level can't be done" with scenarios {
  site = """
    {hub}
    task Listen
      at Hub
      step Listen to the pitch drives
        needs rotor free
    visit F
      task Listen
    """
  expect run_on(site) == refused(
    1,
    "F: 'Listen' can't be done: no order of preparation and restoration meets all that it and its states need",
  )
}

test "a hatch that's closed from inside is a mistake, even if no visit uses it" with scenarios {
  site = """
    level Nacelle: 96 m
    level Hub: 97.5 m
      needs hatch open
    state hatch open
      at Nacelle
      enter Open the hatch
      undo Close the hatch
        at Hub
    task Look
      at Nacelle
      step Look round
    visit G
      task Look
    """
  expect run_on(site)
    == refused(1, "site.txt:7: 'hatch open' can't be changed at 'Hub', whose needs name it")
}
