import ./catalog { Catalog }
import ./helpers { described, lines_of }

const rotor_work = """
  state locked
    at Top
    enter brake
    enter lock
    undo unlock
  state hatch open
    at Top
    needs locked
    enter open
    undo close
  task Hub
    at Top
    step fetch
    step grease
      needs hatch open
  task Listen
    at Top
    needs not locked
    step spin
    step listen
  task Not due
    at Top
    step paint
  visit A1
    task Hub
    task Listen
  """

fn breach_in(words: Str) -> Breach? { breach_of(described(rotor_work), words) }

fn breach_of(sample: Catalog, words: Str) -> Breach? {
  _ = check(sample.procedures, sample.visits[0].tasks, lines_of(sample, words)) catch breach {
    return breach
  }

  none
}

test "safe orders pass" {
  expect breach_in("spin listen brake lock open fetch grease close unlock") is none
  expect breach_in("brake lock unlock fetch brake lock open grease close unlock spin listen")
    is none
}

test "steps keep their order" {
  expect breach_in(each("listen", "lock", "brake unlock", "spin spin")) == :out_of_order
}

test "a step needs its states, and one that's half entered is neither on nor off" {
  expect breach_in(each("fetch grease", "brake lock spin", "brake open", "brake spin"))
    == :need_not_met
}

test "a state isn't changed under what holds it" {
  expect breach_in(each("spin brake lock unlock listen", "brake lock open unlock brake"))
    == :hold_broken
}

test "rivals don't interleave, even if only a state's own need makes them rivals" {
  expect breach_in(each("fetch spin listen", "spin fetch listen")) == :rival_under_way
}

test "just the tasks that are due are done, once, and all is restored" {
  hub = "brake lock open fetch grease close"
  ending =
    each("unlock", "unlock spin", "unlock spin listen paint", "unlock spin listen spin listen")
  expect breach_in("{hub} {ending}") == :incomplete
  expect breach_in("spin listen {hub}") == :incomplete
}

const hub_work = """
  level Hub: 101 m
    needs hatch open
  state hatch open
    at Top
    enter unbolt
    enter open
    undo close
  task Labels
    at Hub
    step read
  visit A1
    task Labels
  """

test "a level's needs are in force when a step on it begins, and when it's done" {
  var sample = described(hub_work)
  expect breach_of(sample, "unbolt open read close") is none
  expect breach_of(sample, each("read", "unbolt read")) == :level_unprepared

  // The reader would refuse a hatch that's opened or closed from inside.
  sample.procedures[0].steps[each(1, 2)].level = sample.procedures[1].steps[0].level
  expect breach_of(sample, "unbolt open read close") == :level_unprepared
}
