// What a command saves, and which files it may replace.
import server/scenarios {
  CommandResult, check_all_or_nothing, read_file, read_file_bytes, run_command, start_command,
  write_file,
}
import ../main { refusal, solve_well, view_well, with_scene, with_solved }
import ./scenes { short_day, well }

test "whatever fails, a solution is saved whole or not at all" with scenarios {
  with_scene(well, () => check_all_or_nothing(solve_well))
}

test "whatever fails, a day is saved whole or not at all" with scenarios {
  with_scene(short_day, () => check_all_or_nothing(solve_well))
}

test "a day that can't be solved leaves the old light as it was" with scenarios {
  with_scene("day 27 06-21 80000", () => {
    write_file("light", "stepwell light 1\nold")
    expect run_command(solve_well) == refusal("the scene has no blocks")
    expect run_command("solve well ./well") == refusal("saving ./well would overwrite well")
    expect read_file("light") == "stepwell light 1\nold"
  })
}

test "a day is saved even if nobody reads what is printed" with scenarios {
  with_solved(short_day, options: "", () => {
    unread = start_command("solve well unread", has_piped_output: true)
    unread.close_output()
    expect unread.wait_for_exit(1m) == 2
    expect read_file_bytes("unread") == read_file_bytes("light")
  })
}

fn is_overwrite_refused(outcome: CommandResult, name: Str) -> Bool {
  outcome.exit_code == 1
    and outcome.stdout == ""
    and outcome.stderr.contains("overwrite")
    and outcome.stderr.contains(name)
}

test "nothing is saved over another scene, and no picture over another scene's light"
    with scenarios {
  with_scene(well, () => {
    write_file("b.well", short_day)
    expect is_overwrite_refused(run_command("solve well b.well"), "b.well")
    expect run_command(solve_well).exit_code == 0
    expect is_overwrite_refused(run_command("section well light -o b.well"), "b.well")
    expect read_file("b.well") == short_day

    expect run_command("solve b.well b.light").exit_code == 0
    light = read_file_bytes("b.light")
    expect is_overwrite_refused(run_command("{view_well} -o b.light"), "b.light")
    expect read_file_bytes("b.light") == light
    expect run_command("solve well b.light").exit_code == 0
    expect run_command("landings well b.light").exit_code == 0
  })
}

type Holds = nothing | solution | picture | other

// What a file might hold, by its kind.
const holdings: List<(Holds, Text)> = [
  (:nothing, ""),
  (:solution, "stepwell light 1\nfrom the first solver"),
  (:solution, "stepwell light 3\n"),
  (:solution, "stepwell light by the hour\ncut short"),
  (:picture, "P6\n1 1\n255\nrgb"),
  (:picture, "P3 # by hand\n# and plain\n1 1 255 0 0 0"),
  (:picture, "<svg xmlns=\"http://www.w3.org/2000/svg\"/>"),
  (:picture, "\u{feff}<?xml version=\"1.0\"?>\r\n<!-- a > b -->\n\n<svg\n width=\"1\"></svg>"),
  (:picture, "<?xml version=\"1.0\"?><!DOCTYPE svg [<!ENTITY a \"b\">]><svg></svg>"),
  (:other, well),
  (:other, "\n"),
  (:other, "// stepwell light 3\n{well}"),
  (:other, "// <svg> and P6 1 1 255\n{well}"),
  (:other, "stepwell lighting notes"),
  (:other, "P6 is the sixth plan"),
  (:other, "P5\n1 1\n255\ng"),
  (:other, "<svgs/>"),
  (:other, "<?xml version=\"1.0\"?><!-- <svg> --><notes/>"),
  (:other, "<!DOCTYPE html><svg></svg>"),
  (:other, "<!-- <svg> is never reached"),
]

test "each command that saves replaces an empty file or its own kind, and leaves any other as it was"
    with scenarios {
  (command, saves) = each(
    ("solve well target --rays 64", Holds.solution),
    ("solve day target --rays 64", Holds.solution),
    ("{view_well} -o target", Holds.picture),
    ("section well light -o target", Holds.picture),
    ("day day hours -o target", Holds.picture),
  )
  with_solved(well, () => {
    write_file("day", short_day + "landing top 0..1 0..1 1")
    expect run_command("solve day hours --rays 64").exit_code == 0
    expect run_command(command).exit_code == 0
    fresh = read_file_bytes("target")
    for (holds, contents) in holdings {
      write_file("target", contents)
      outcome = run_command(command)
      if holds == saves or holds is :nothing {
        expect outcome.exit_code == 0 and read_file_bytes("target") == fresh
      } else {
        expect is_overwrite_refused(outcome, "target") and read_file("target") == contents
      }
    }
  })
}
