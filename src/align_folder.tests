// Runs `align` against its folder: where tables go, places that are taken, and saves that fail.
import file_details
import sim
import server/scenarios { CommandResult, read_file, read_file_bytes, run_command, write_file }
import ./machine {
  align_three, expect_no_align, make_folder, make_link, names_in, not_replaced, set_mode,
  three_screens, three_tables, unchanging_table, with_screens,
}

test "a missing folder or profile, or a name that's used twice, exits with 2" with scenarios {
  (arguments, message) = each(
    ("right.mprf -o gone", "gone: no such file or folder"),
    ("right.mprf -o right.csv", "right.csv: it isn't a folder"),
    ("gone.mprf -o other", "gone.mprf: no such file or folder"),
    ("left -o other", "two tables would be one file: other/left.cube and other/left.cube"),
  )
  with_screens(three_screens, () => {
    write_file("left", read_file_bytes("right.mprf") else [])

    // This comes before the refusal of left.csv.
    expect_no_align("align left.csv left.mprf {arguments}", 2, [message])
  })
}

test "a table has its profile's file name, with .cube for a final .mprf" with scenarios {
  (profile, table) = each(
    ("other/a.mprf", "a.cube"),
    ("a.mprf.mprf", "a.mprf.cube"),
    ("a.mprf.old", "a.mprf.old.cube"),
    ("a.MPRF", "a.MPRF.cube"),
    (".mprf", ".cube"),
  )
  with_screens(three_screens, () => {
    write_file(profile, read_file_bytes("left.mprf") else [])
    result = run_command("align left.mprf {profile} -o . --grid 2")
    expect result.stdout.contains("\n\n{table}: this screen can reach 100 cd/m²\n")
    expect read_file(table) == unchanging_table
  })
}

test "if one table's place is taken, none is saved" with scenarios {
  with_screens(three_screens, () => {
    write_file("other/right.cube", "TITLE \"Film look\"\n")
    expect run_command("{align_three} -o other") == not_replaced("other/right.cube")
    expect names_in("other") == ["right.cube"]
    expect read_file("other/right.cube") == "TITLE \"Film look\"\n"
  })
}

test "two tables that links would make one file exit with 2" with scenarios {
  (is_there, is_hard) = each((false, false), (true, false), (true, true))
  with_screens(three_screens, () => {
    if is_there { write_file("other/left.cube", unchanging_table) }
    if is_hard {
      file_details.make_hard_link("other/left.cube", "other/right.cube") catch e { panic("{e}") }
    } else {
      make_link("left.cube", "other/between")
      make_link("between", "other/right.cube")
    }

    message = "two tables would be one file: other/left.cube and other/right.cube"
    expect_no_align("{align_three} -o other", 2, [message])
    expect read_file("other/left.cube") == if is_there { some(copy unchanging_table) } else { none }
  })
}

test "align follows a symbolic link inside its folder, as link does" with scenarios {
  before = each("missing", "", unchanging_table, "TITLE")
  with_screens(three_screens, () => {
    make_folder("other/deep")
    if before != "missing" { write_file("other/real", before) }
    make_link("../real", "other/deep/between")
    make_link("deep/between", "other/right.cube")
    result = run_command("{align_three} -o other --grid 2")
    if before == "TITLE" {
      expect result == not_replaced("other/right.cube")
      expect read_file("other/real") == "TITLE" and read_file("other/left.cube") is none
    } else {
      expect result == run_command("{align_three} -o . --grid 2")
      expect read_file("other/real") == read_file("right.cube")
    }
  })
}

test "align names every place that's taken, by a profile, a folder or a bad link" with scenarios {
  target = each(0..3)
  with_screens(three_screens, () => {
    write_file("other/left.cube", read_file_bytes("left.mprf") else [])
    make_folder("other/middle.cube")
    targets: List<Path> = ["../right.csv", "right.cube", "gone/new"]
    make_link(targets[target], "other/right.cube")
    expect_no_align("{align_three} -o other", 1, [
      "other/left.cube: a table can't replace a profile",
      "other/middle.cube: it isn't a regular file",
      "other/right.cube: it's a link that can't be followed inside the folder",
    ])
  })
}

test "a table that's read-only is found before any is saved" with scenarios {
  with_screens(three_screens, () => {
    write_file("other/right.cube", unchanging_table)
    set_mode("other/right.cube", 0o444)
    message = "other/right.cube: it can't be written: access is denied"
    expect_no_align("{align_three} -o other", 1, [message])
  })
}

test "a table in a read-only subfolder is refused before any is saved" with scenarios {
  is_there = each(true, false)
  with_screens(three_screens, () => {
    make_folder("other/deep")
    if is_there { write_file("other/deep/real", unchanging_table) }
    make_link("deep/real", "other/middle.cube")
    set_mode("other/deep", 0o555)
    message = "other/middle.cube: it can't be made or replaced: access is denied"
    expect_no_align("{align_three} -o other --grid 2", 1, [message])
  })
}

test "a folder that can't be written exits with 2, and changes no file" with scenarios {
  with_screens(three_screens, () => {
    make_folder("other/deep")
    make_link("deep/real", "other/left.cube")
    set_mode("other", 0o555)
    expect_no_align("{align_three} -o other --grid 2", 2, ["other: access is denied"])
    expect names_in("other/deep").is_empty()
  })
}

test "whatever fails, each of align's tables is the old one or the new one" with scenarios {
  with_screens(three_screens, () => {
    command = "{align_three} -o . --grid 2"
    expect run_command(command).exit_code == 0
    new = three_tables()
    expect run_command("{command} --white 50").exit_code == 0
    old_ones = three_tables()
    result = simulate(() => run_command(command))
    for at, table in three_tables() {
      expect table == new[at] or (result.exit_code != 0 and table == old_ones[at])
    }
  })
}

const already_saved = "monlink: already saved, so the tables may not agree: "

// Runs align once for each of its file operations, in a new folder. At that operation, another
// tool's file takes a table's place. `check` gets the folder and the result.
fn take_place_at_each_moment(taken: Str, check: fn(Str, CommandResult)) {
  for operation in 1..=400 {
    out = "out{operation}"
    make_folder("./{out}")
    (result, arrival) = sim.pause_at_file_operation(
      operation,
      1m,
      () => run_command("{align_three} -o {out} --grid 2"),
      _ => write_file("{out}/{taken}", "TITLE"),
    )

    if arrival is none { return }
    check(out, result)
  }

  panic("some operations were left out")
}

test "a refusal after a save ends with the tables that were saved" with scenarios {
  with_screens(three_screens, () => {
    var endings = Set<Text>()
    take_place_at_each_moment("right.cube", (out, result) => {
      if read_file("{out}/middle.cube") is none or result.exit_code == 0 { return }
      expect result.exit_code == 1
      endings.add(result.stderr.replace("{out}/", ""))
    })

    expect endings.keys()
      == ["{not_replaced("right.cube").stderr}{already_saved}left.cube, middle.cube\n"]
  })
}

// Checks that a failed run's last line, and no other, names just these tables, if there are any.
fn expect_named(result: CommandResult, saved: [Text]) {
  lines = result.stderr.lines()
  expect lines.count(line => line.contains("already saved")) == min(saved.size, 1)
  if not saved.is_empty() { expect lines.last() == "{already_saved}{saved.join(", ")}" }
}

const table_names: List<Text> = ["left.cube", "middle.cube", "right.cube"]

test "however the disk fails, align names just the tables that it saved" with scenarios {
  has_old_tables = each(false, true)
  with_screens(three_screens, () => {
    command = "{align_three} -o . --grid 2"
    if has_old_tables { expect run_command("{command} --white 50").exit_code == 0 }
    before = table_names.map(name => read_file(name))
    result = simulate(only: [:error], () => run_command(command))
    var changed = List<Text>()
    for at, name in table_names {
      // If the disk fails again as align looks at a failed save, it says so, and names that table.
      is_in_doubt = result.stderr.contains("{name}: there's no telling whether it was saved\n")
      if read_file(name) != before[at] or is_in_doubt { changed.push(name) }
    }

    if result.exit_code == 0 {
      expect changed == table_names and result.stderr.is_empty()
    } else {
      is_report_lost = result.stderr.starts_with("monlink: the report couldn't be printed: ")
      expect result.exit_code == if is_report_lost { 101 } else { 2 }
      expect_named(result, changed)
    }
  })
}

test "whenever a place is taken, align names just the tables that it saved" with scenarios {
  taken = each(table_names)
  with_screens(three_screens, () => {
    take_place_at_each_moment(taken, (out, result) => {
      if result.exit_code == 0 { return }
      expect result.exit_code == 1 and read_file("{out}/{taken}") == "TITLE"
      expect_named(result, names_in("./{out}").filter(name => name != taken))
    })
  })
}
