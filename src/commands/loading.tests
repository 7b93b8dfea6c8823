// Saved light is refused once it's out of date or damaged.
import server/scenarios { read_file_bytes, run_command, write_file }
import ../light_file { Unusable }
import ../main { refusal, showing_an_hour, solve_well, view_well, with_solved }
import ./scenes { short_day, well }

test "once the blocks change, nothing is shown until they're solved again" with scenarios {
  command = each(
    "landings well light",
    "view well light --width 4 --height 3 -o out",
    "section well light -o out",
  )
  with_solved(well, () => {
    write_file("well", well + "carve 1..2 1..2 0..1")
    expect run_command(command) == refusal(
      "light is out of date, because the blocks or their colors have changed: solve the scene again"
    )
    expect read_file_bytes("out") is none
    expect run_command(solve_well).exit_code == 0
    expect run_command(command).exit_code == 0
  })
}

test "any change to a day's scene makes every hour out of date" with scenarios {
  // The sun is so low that one more lux overhead changes no hour's own sun or sky.
  (before, after, what) = each(
    ("day 65", "day 64", "the day has"),
    ("12-21", "12-22", "the day has"),
    ("80000", "80001", "the day has"),
    ("day 65", "sky 10001\nday 65", "the sun or the sky has"),
    ("day 65", "water 1\nday 65", "the water has"),
    ("#ffffff", "#fffffe", "the blocks or their colors have"),
  )
  with_solved(short_day, () => {
    write_file("well", short_day + "landing top 0..1 0..1 1  // new")
    expect run_command("landings well light").exit_code == 0
    write_file("well", short_day.replace(before, after) + "landing top 0..1 0..1 1")
    stale = refusal("light is out of date, because {what} changed: solve the scene again")
    expect run_command("day well light") == stale
    for command in showing_an_hour {
      for hour in 11..=13 { expect run_command("{command} --hour {hour}") == stale }
    }
  })
}

test "the light of a day and the light of its noon can't stand for each other" with scenarios {
  at_noon = short_day.replace("day 65 12-21 80000", "sun 180 2 14945\nsky 1868")
  (before, after) = each((short_day, at_noon), (at_noon, short_day))
  with_solved(before, () => {
    write_file("well", after)
    expect run_command("{view_well} -o out")
      == refusal("light is out of date, because the day has changed: solve the scene again")
    expect run_command("landings well well") == refusal("well isn't a saved solution")
  })
}

type Damage = flipped | cut_short | lengthened

test "damage anywhere in a day's file is noticed at noon" (position: u16, damage: Damage)
    with scenarios {
  with_solved(short_day, () => {
    var file = read_file_bytes("light") else panic("no day was saved")
    at = Int(position) % file.size
    match damage {
      :flipped => file[at] ^= 0x80
      :cut_short => file.truncate(at)
      :lengthened => file.push(file[at])
    }

    write_file("light", file)
    outcome = run_command("{view_well} -o out")
    expect [Unusable.damaged, :not_light, :other_version].any(
      reason => outcome == refusal("light {reason.message}")
    )
  })
}
