part of catalog

// A list that has what the task names, and all that its own needs bring, has all that it relies on.
proof fn nothing_is_missed(
  procedures: [Procedure],
  task: Procedure,
  found: [Need],
  need: Need,
  links: Int,
) {
  require every named: Need {
    if names(task, named) { found.has(named) }
  }

  require every known in found {
    every held: Need {
      if brings(procedures, known, held) { found.has(held) }
    }
  }

  claim if relies_within(procedures, task, need, links) { found.has(need) }
  decreases links

  if links > 0 {
    prove every nearer: Need {
      if relies_within(procedures, task, nearer, links - 1) { found.has(nearer) }
    } by {
      nothing_is_missed(procedures, task, found, nearer, links - 1)
    }
  }
}

// If each need in a list is named by the task or brought by an earlier one, the task relies on it.
proof fn nothing_is_added(
  procedures: [Procedure],
  task: Procedure,
  found: [Need],
  at: Int,
  links: Int,
) {
  require 0 <= at < found.size, at <= links
  require every index, need in found {
    names(task, need) or any earlier in 0..index { brings(procedures, found[earlier], need) }
  }

  claim relies_within(procedures, task, found[at], links)
  decreases at

  prove every earlier in 0..at { relies_within(procedures, task, found[earlier], links - 1) } by {
    nothing_is_added(procedures, task, found, earlier, links - 1)
  }
}
