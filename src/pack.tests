// These tests read a pack back as a crew would. They format nothing with pack.stet's own helpers,
// since a slip in one would then be on both sides.
import ./catalog { Meal, Window }
import ./model
import ./planner
import ./samples

fn split_at(whole: Str, mark: Str) -> (Text, Text) {
  (head, some(tail)) = whole.cut_text(mark) else panic("'{whole}' has no '{mark}'")
  (head, tail)
}

fn between(whole: Str, opening: Str, closing: Str) -> Text {
  split_at(split_at(whole, opening).1, closing).0
}

// Reads "2 x jack" or "0.25 kg grease".
fn read_amount(printed: Str) -> Amount {
  (number, rest) = split_at(printed, " ")
  (unit, name) = split_at(rest, " ")
  item = samples.items.first_where(known => known.name == name) else panic("no item is '{name}'")
  expect unit == if item.kind is :consumable(some(declared)) { declared } else { "x" }
  Amount { item, quantity: Quantity.read(number) else panic("'{number}' isn't a quantity") }
}

fn read_metres(number: Str) -> Metres { Metres.read(number) else panic("'{number}' isn't metres") }

// Reads "Nacelle (96 m)".
fn read_level(printed: Str) -> Level {
  Level { name: split_at(printed, " (").0, height: read_metres(between(printed, " (", " m)")) }
}

// A level's needs are printed with its steps, and not with its name.
fn as_printed(level: Level) -> Level { Level { name: level.name, height: level.height } }

data BagRow { destination: Level?, amount: Amount, wanted_at: Text? }

fn read_bags(printed: Str) -> List<BagRow> {
  section = between(printed, "\nLIFTING BAGS\n\n", "\n\nCHECKLIST\n")
  var rows = List<BagRow>()
  if section == "Nothing to pack" { return rows }
  for index, bag in section.split_text("\n\n").list() {
    (heading, contents) = split_at(bag, "\n")
    title = split_at(heading, "Bag {index + 1}: ").1
    destination: Level? = if title == "keep with the crew" {
      none
    } else {
      read_level(split_at(title, "lift to ").1)
    }

    expect not rows.any(row => row.destination == destination)
    for line in contents.lines() {
      entry = split_at(line, "  [ ] ").1
      (amount, wanted_at) = entry.cut_text("  for ")
      rows.push(BagRow { destination, amount: read_amount(amount.trim()), wanted_at })
    }
  }

  rows
}

fn expected_row(list: Checklist, item: Item) -> BagRow? {
  var levels = List<Level>()
  for line in list.lines {
    procedure = list.procedures[line.procedure]
    step = procedure.steps[line.step]
    if (procedure.keeps + step.uses).any(amount => amount.item == item) {
      levels.push_unique(as_printed(step.level))
    }
  }

  if levels.is_empty() { return none }
  amount = Amount { item, quantity: model.fetched(list, item) }
  if levels is [only] { return BagRow { destination: only, amount, wanted_at: none } }
  BagRow { destination: none, amount, wanted_at: levels.map(level => level.name).join(", ") }
}

test "the printed bags have each item once, where it's needed, and as much as is needed" (
  seed: u32,
) {
  sample = samples.random_visit_with_items(seed)
  plan = planner.plan(sample.procedures, sample.tasks) catch :impossible(_) { return }
  rows = read_bags(text("A1", plan))
  expected = samples.items.filter_map(item => expected_row(plan.checklist, item))
  expect rows.sorted_by(row => row.amount.item.name)
    == expected.sorted_by(row => row.amount.item.name)
  expect rows.map(row => row.destination?.height else -1000).is_sorted()
}

// A numbered step, with the place and the heading that it's printed under.
data Instruction {
  text: Text,
  level: Level,
  heading: Text,
  needs: Set<Text> = Set(),
  uses: List<Amount> = [],
  ties_up: List<Amount> = [],
  frees: List<Amount> = [],
}

fn Instruction.read_detail(edit self, line: Str) {
  (label, rest) = split_at(line.trim(), ": ")
  parts = rest.split_text(", ").map(part => Text(part))
  match label {
    "Needs" => @needs.extend(parts)
    "Uses" => @uses += parts.map(part => read_amount(part))
    "Ties up" => @ties_up += parts.map(part => read_amount(part))
    "Frees" => @frees += parts.map(part => read_amount(part))
    else => panic("a step has no '{label}'")
  }
}

data Crew { level: Level, climbed: Metres = 0, done: List<Instruction> = [] }

fn Crew.travel(edit self, line: Str) {
  (movement, place) = split_at(line, " to ")
  (verb, distance) = movement.cut(' ')
  metres = read_metres(distance?.trim_suffix(" m") else "0")
  expect if verb == "Go" { metres == 0 } else { verb is "Climb" | "Descend" and metres > 0 }
  reached = @level.height + if verb == "Climb" { metres } else { -metres }
  if verb == "Climb" { @climbed += metres }
  @level = read_level(place)
  expect @level.height == reached
}

fn follow_checklist(printed: Str) -> Crew {
  var crew = Crew { level: Level { name: "the boat", height: 0 } }, heading = ""
  for line in split_at(printed, "\nCHECKLIST\n").1.lines() {
    if line.is_empty() { continue }
    if not line.starts_with(" ") {
      crew.travel(line)
      heading = ""
    } else if not line.starts_with("   ") {
      heading = line.trim()
    } else if line.cut_text(". [ ] ") is (number, some(step)) {
      crew.done.push(Instruction { text: step, level: crew.level, heading })
      expect number.trim().to_int() == crew.done.size
    } else {
      crew.done[crew.done.size - 1].read_detail(line)
    }
  }

  expect printed.ends_with(" to the boarding level (0 m) and leave\n")
  crew
}

fn expected_instruction(procedure: Procedure, index: Size) -> Instruction {
  step = procedure.steps[index]
  Instruction {
    text: step.text,
    level: as_printed(step.level),
    heading: match procedure.kind {
      :task => "Task: {procedure.name}"
      :state(entering, _) if index >= entering => "Restore: not {procedure.name}"
      :state(_, _) => "Prepare: {procedure.name}"
    },
    needs: Set.of((step.needs + procedure.holds + step.level.needs).map(need => {
      if need.is_entered { "state {need.state}" } else { "not state {need.state}" }
    })),
    uses: step.uses,
    ties_up: if index == 0 { procedure.keeps } else { [] },
    frees: if index + 1 == procedure.steps.size { procedure.keeps } else { [] },
  }
}

test "a crew that follows the pack does the checked steps, and climbs what it says" (seed: u32) {
  sample = samples.random_visit_with_items(seed)
  plan = planner.plan(sample.procedures, sample.tasks) catch :impossible(_) { return }
  printed = text("A1", plan)
  crew = follow_checklist(printed)
  expect crew.done == plan.checklist.lines.map(line => {
    expected_instruction(sample.procedures[line.procedure], line.step)
  })

  expect between(printed, "WORK PACK: A1\n", " steps").to_int() == crew.done.size
  expect read_metres(between(printed, ", with ", " m of climbing")) == crew.climbed
  expect between(printed, ")\n", "\nLIFTING BAGS") == "  - task 0\n  - task 1\n  - task 2\n"
}

test "a pack doesn't call its climb the least possible if a shorter one exists" {
  var longer_climbs = 0
  for seed in 0..100 {
    sample = samples.random_visit(seed, states: 3, tasks: 4)
    least_climb = model.least_effort(sample)?.metres else continue
    plan = planner.plan(sample.procedures, sample.tasks, 300) catch :too_tangled(_) { continue }
    printed = text("A1", plan)
    if follow_checklist(printed).climbed == least_climb { continue }
    expect between(printed, " of climbing (", ")") == "the least that was found"
    longer_climbs += 1
  }

  expect longer_climbs > 0
}

fn read_whole(number: Str) -> Int { number.to_int() else panic("'{number}' isn't a number") }

// Reads "08:30" as minutes.
fn read_clock(printed: Str) -> Int {
  (hours, minutes) = split_at(printed, ":")
  expect hours.size == 2 and minutes.size == 2 and read_whole(minutes) < 60
  60 * read_whole(hours) + read_whole(minutes)
}

// As a step ends or the crew leaves, it has had its break just if it would otherwise be overdue.
fn expect_fed_when_due(meal: Meal?, watch: Duration, breaks: Int) {
  given = meal else return
  expect breaks == if watch - 1m * given.minutes * breaks > 1m * given.due { 1 } else { 0 }
}

// Follows the printed travel and minutes with a stopwatch, and returns the minutes to spare.
fn follow_times(printed: Str, window: Window) -> Int {
  var watch = 1m * window.opens, breaks = 0
  lines = split_at(printed, "\nCHECKLIST\n").1.lines().map(line => Text(line))
  for at, line in lines {
    if line.starts_with("Climb ") or line.starts_with("Descend ") {
      pace = if line.starts_with("Climb ") { window.ascent } else { window.descent }
      watch += 10ms * read_metres(between(line, " ", " m")).units * pace
    } else if line.contains(". [ ] ") {
      start = 1m * read_clock(between(lines[at + 1], "  Start: ", ", for "))
      expect start - 1m < watch <= start
      watch += 1m * read_whole(between(lines[at + 1], ", for ", " min"))
      expect_fed_when_due(window.meal, watch, breaks)
    } else if line.starts_with("Break ") {
      meal = window.meal else panic("the visit has no break")
      start = 1m * read_clock(between(line, "Break at ", ", for "))
      expect start - 1m < watch <= start <= 1m * meal.due
      expect line.ends_with(", for {meal.minutes} min")

      // It comes straight after a step or boarding, and no step follows it without a heading.
      expect lines[at - 1].is_empty() and (at == 1 or lines[at - 2].starts_with("   "))
      expect not lines[at + 1].starts_with("   ")
      watch += 1m * meal.minutes
      breaks += 1
    }
  }

  expect_fed_when_due(window.meal, watch, breaks)
  hours = printed.lines()[2]
  leaves = read_clock(between(hours, ", leave at ", ", with "))
  spare = read_whole(between(hours, ", with ", " min to spare"))
  expect read_clock(between(hours, "Board at ", ",")) == window.opens
  expect 1m * (leaves - 1) < watch <= 1m * leaves and leaves + spare == window.closes
  spare
}

test "a crew with a stopwatch agrees with every printed time" (seed: u32, opens: u8) {
  sample = samples.with_times(seed, samples.random_visit_with_items(seed))
  window = Window { opens, closes: 1439, ascent: 1 + seed % 23, descent: 1 + seed % 17 }
  plan = planner.plan(sample.procedures, sample.tasks, window: window) catch :impossible(_) {
    return
  }

  _ = follow_times(text("A1", plan), window)
}

test "a break is printed where a stopwatch puts it, and changes no step and no bag" {
  set_time_limit(120s)
  var places = Set<Text>()
  for seed in 0..500 {
    sample = samples.with_times(seed, samples.random_visit_with_items(seed))
    plain = Window { opens: 60, closes: 1439, ascent: 1 + seed % 23, descent: 1 + seed % 17 }
    window = Window { ..plain, meal: Meal { minutes: 1 + seed % 59, due: 60 + seed % 300 } }
    unfed = planner.plan(sample.procedures, sample.tasks, window: plain) catch :impossible(_) {
      continue
    }

    fed = planner.plan(sample.procedures, sample.tasks, window: window)
    printed = text("A1", fed)
    _ = follow_times(printed, window)
    expect untimed_lines(printed) == untimed_lines(text("A1", unfed))
    places.add(match fed.times?.meal_break?.lines_before {
      none => "on the boat"
      some(0) => "first"
      some(count) => if count == fed.checklist.lines.size { "last" } else { "between steps" }
    })
  }

  expect places.size == 4
}

// The count of steps, the travel, the numbered steps and the bags.
fn untimed_lines(printed: Str) -> List<Str> {
  printed.lines().filter(line => {
    [" of climbing ", " m)", "[ ] ", "Bag "].any(mark => line.contains(mark))
  })
}

test "a pack ends in its window, and each task is wholly on it or is only named as deferred" {
  set_time_limit(120s)
  has_meal = each(false, true)
  var deferred_tasks = 0
  for seed in 0..500 {
    sample = samples.with_times(seed, samples.random_visit_with_items(seed))
    plain = samples.in_random_window(seed, sample.tasks)
    visit = if has_meal { samples.with_meal(seed, plain) } else { plain }
    fitted = fitting.fit(sample.procedures, visit) catch _ { continue }
    printed = text("A1", fitted.plan, fitted.deferred)
    expect follow_times(printed, visit.window else panic("the visit has a window")) >= 0

    var done = "", deferred = ""
    for id in visit.tasks {
      task = sample.procedures[id]
      if fitted.deferred.first_where(late => late.task == id) is some(late) {
        expect printed.count(task.name) == 1 and not visit.musts.has(id)
        deferred.add("  - {task.name} ({late.lateness.minutes} min over)\n")
        deferred_tasks += 1
      } else {
        expect task.steps.all(step => printed.count("[ ] {step.text}\n") == 1)
        done.add("  - {task.name}\n")
      }
    }

    expect between(printed, " to spare\n", "\nLIFTING BAGS")
      == if deferred.is_empty() { done } else { "{done}\nDEFERRED\n{deferred}" }
  }

  expect deferred_tasks > 0
}
