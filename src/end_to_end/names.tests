// How things may be named and spelled in the files.
import server/scenarios { CommandResult, read_file, run_command }
import ../helpers { library }
import ../main { printed_for, refused, run_on, saved_pack, with_files }

test "a turbine's name can't lead out of the folder" with scenarios {
  with_files(library, "visit ../A\n task Sample the gear oil", () => {
    expect run_command("site.txt visits.txt --out packs")
      == refused(1, "visits.txt:1: a turbine's name can't have a slash, since it names a file")
  })
}

test "a remark on a visit's line doesn't give its turbine a second pack" with scenarios {
  task = "\n  task Sample the gear oil\n"
  with_files(library, "visit HT-03{task}\nvisit HT-03 # urgent{task}", () => {
    expect run_command("site.txt visits.txt --out packs") == refused(
      1,
      "visits.txt:4: a comment needs its own line: in a turbine's name, '#' has to be followed by a digit",
    )
    expect read_file("packs/HT-03.txt") is none
  })
}

test "a state's opposite may be its name with 'not', or without" with scenarios {
  site = """
    level Base: 4 m
    level Nacelle: 96 m

    state not running
      opposite running
      at Base
      enter Stop the turbine
      undo Restart the turbine

    state locked
      opposite not locked
      at Nacelle
      needs not running
      enter Insert the lock pin
      undo Withdraw the lock pin

    task Check the bearing
      at Nacelle
      step Clean the seals
        needs locked
      step Listen while the rotor idles
        needs not locked
        needs not running
      step Read its temperature under load
        at Base
        needs running

    visit WTG #3
      task Check the bearing
    """
  printed = printed_for(site)
  expect printed.contains("Restore: not locked\n") and printed.contains("Restore: running\n")
  expect printed == saved_pack("names/natural_opposites")
}

test "two states can't have the same opposite" with scenarios {
  site = """
    level Nacelle: 96 m
    state rotor locked
      opposite free
      at Nacelle
      enter Insert the pin
      undo Withdraw the pin
    state yaw locked
      opposite free
      at Nacelle
      enter Lock the yaw
      undo Unlock the yaw
    task Listen
      at Nacelle
      needs free
      step Listen to the bearing
    visit F
      task Listen
    """
  expect run_on(site) == refused(1, "site.txt:8: there's already a state named 'free'")
}

test "names are printed as declared, from files with other spellings, tabs and CR LF"
    with scenarios {
  visits = "# Week 2\r\nvisit Ø7\r\n\ttask CHECK  the\u{a0}davit\r\n"
  site = """
    task Check the davit
    \tstep Fetch pendant #2 # the yellow one
    \t\tat platform
    \t# Salt builds up here.
    \tstep Wipe the wire
    \t\tat DAVIT
    \t\tuses Rag: +2

    level Platform: 0 m
    level Davit: 0 m
    consumable rag

    """
  with_files(site.replace("\n", "\r\n"), visits, () => {
    outcome = run_command("visits.txt site.txt")
    expect outcome.stdout.contains("Go to Davit (0 m)\n  Task: Check the davit\n")
    expect outcome == CommandResult { stdout: saved_pack("names/loose_spelling") }
  })
}
