// How things may be named and spelled in the files.
import server/scenarios { read_file, run_command }
import ../helpers { library }
import ../main { printed_for, refused, saved_pack, with_files }

test "a turbine's name can't lead out of the folder" with scenarios {
  with_files(library, "visit ../A\n task Sample the gear oil", () => {
    expect run_command("site.txt visits.txt --out packs")
      == refused(1, "visits.txt:1: a turbine's name can't have a slash, since it names a file")
  })
}

test "a remark on a visit's line doesn't give its turbine a second pack" with scenarios {
  task = "\n  task Sample the gear oil\n"
  with_files(library, "visit HT-03{task}\nvisit HT-03 # urgent{task}", () => {
    expect run_command("site.txt visits.txt --out packs") == refused(
      1,
      "visits.txt:4: a comment needs its own line: in a turbine's name, '#' has to be followed by a digit",
    )
    expect read_file("packs/HT-03.txt") is none
  })
}

test "a state's opposite may be its name with 'not', or without" with scenarios {
  site = """
    level Base: 4 m
    level Nacelle: 96 m

    state not running
      opposite running
      at Base
      enter Stop the turbine
      undo Restart the turbine

    state locked
      opposite not locked
      at Nacelle
      needs not running
      enter Insert the lock pin
      undo Withdraw the lock pin

    task Check the bearing
      at Nacelle
      step Clean the seals
        needs locked
      step Listen while the rotor idles
        needs not locked
        needs not running
      step Read its temperature under load
        at Base
        needs running

    visit WTG #3
      task Check the bearing
    """
  printed = printed_for(site)
  expect printed.contains("Restore: not locked\n") and printed.contains("Restore: running\n")
  expect printed == saved_pack("names/natural_opposites")
}
