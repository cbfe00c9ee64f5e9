// Runs `link`: its report, and what its table may replace.
import sim
import server/scenarios { CommandResult, read_file, read_file_bytes, run_command, write_file }
import ./fixtures { cliff, diagonal }
import ./machine {
  examples, make_link, not_replaced, refused, three_screens, unchanging_table, with_screens,
  write_profile,
}

fn nothing_clipped() -> CommandResult {
  CommandResult { stdout: "Clipped to the second screen's range: 0 of 8 sampled colors.\n" }
}

test "a screen linked to itself gets a table that changes nothing" with scenarios {
  with_screens(examples, () => {
    expect run_command("link office.mprf office.mprf -o same.cube --grid 2") == nothing_clipped()
    expect read_file("same.cube") == unchanging_table
  })
}

test "link prints a line for each clipped color, and then their count" with scenarios {
  with_screens(three_screens, () => {
    expect run_command("link left.mprf right.mprf -o right.cube --grid 2") == CommandResult {
      stdout: """
        color    sent as  out of range, as a share of the channel's full light
        #ff0000  #eb0000  green 4.17% under
        #ff00ff  #eb00eb  green 4.17% under

        Clipped to the second screen's range: 2 of 8 sampled colors.

        """,
    }
  })
}

test "the report lists and counts what the second screen can't show" with scenarios {
  with_screens(examples, () => {
    lines = run_command("link office.mprf laptop.mprf -o out.cube").stdout.lines()
    count = lines.count(line => line.starts_with("#"))
    summary = "Clipped to the second screen's range: {count.with_commas()} of 4,913 sampled colors."
    expect lines.last() == summary
    expect (read_file("out.cube") else "").lines().first()
      == "# Made by monlink. Entries clipped: {count} of 4913"
    expect lines.any(line => line.starts_with("#ff0000"))
    expect not lines.any(line => line.starts_with("#808080"))
    expect run_command("link office.mprf laptop.mprf -o out.cube --summary")
      == CommandResult { stdout: "{summary}\n" }
  })
}

test "the report lists and counts the colors that a curve jumps over" with scenarios {
  with_screens(examples, () => {
    matrix = diagonal(10_000_000, 10_000_000, 10_000_000)
    write_profile("smooth", matrix)
    write_profile("cliff", matrix, cliff())
    summary = """
      Clipped to the second screen's range: 0 of 27 sampled colors.
      In range, but between the second screen's steps: 19 of 27 sampled colors.

      """
    expect run_command("link smooth cliff -o out.cube --grid 3 --summary")
      == CommandResult { stdout: summary }

    report = run_command("link smooth cliff -o out.cube --grid 3").stdout
    expect report.lines().count(line => line.starts_with("#")) == 19
    expect report.contains("#800000  #800000  X 50.00 high\n") and report.ends_with(summary)
  })
}

test "a fault on either side blocks the link, and leaves the old table" with scenarios {
  (value, fault) = each(
    ("bcrv 0 0.5 0.49999999 1", "curve bcrv runs backward at sample 3 of 4"),
    ("mtrx 0.1 0.2 0.3 0.4 0.5 0.6 0.7 0.8 0.9", "matrix mtrx can't be inverted"),
  )
  pair = each("laptop.mprf office.mprf", "office.mprf laptop.mprf")
  with_screens(examples, () => {
    write_file("out.cube", "old")
    expect run_command("set laptop.mprf {value}").exit_code == 0
    expect run_command("link {pair} -o out.cube") == refused("laptop.mprf can't be linked: {fault}")
    expect read_file("out.cube") == "old"
  })
}

test "a table never replaces a profile" with scenarios {
  with_screens(examples, () => {
    for out in ["laptop.mprf", "office.mprf"] {
      before = read_file_bytes(out)
      expect run_command("link laptop.mprf laptop.mprf -o {out}")
        == refused("{out}: a table can't replace a profile")
      expect read_file_bytes(out) == before
    }
  })
}

test "a table doesn't replace measurements, or another tool's table" with scenarios {
  out = each("left.csv", "film.cube")
  with_screens([:left], () => {
    write_file("film.cube", "TITLE \"Film look\"\nLUT_3D_SIZE 2\n{"0.5 0.5 0.5\n".repeat(8)}")
    before = read_file_bytes(out)
    expect run_command("link left.mprf left.mprf -o {out} --grid 2") == not_replaced(out)
    expect read_file_bytes(out) == before
  })
}

test "a table replaces one of monlink's own" with scenarios {
  with_screens([:left], () => {
    heading = "# Made by monlink. Entries clipped: 8 of 8\nLUT_3D_SIZE 2\n"
    write_file("old.cube", "{heading}{"1.000000 1.000000 1.000000\n".repeat(8)}")
    expect run_command("link left.mprf left.mprf -o old.cube --grid 2") == nothing_clipped()
    expect read_file("old.cube") == unchanging_table
  })
}

test "a table replaces a file only if it's empty, or begins as monlink's do" (
  is_whole_mark: Bool,
  mark_size: u8,
  rest: List<u8>,
) with scenarios {
  mark = "# Made by monlink."
  before = concat([mark.first_bytes(if is_whole_mark { mark.size } else { mark_size % 19 }), rest])
  out = each("file", "shortcut")
  with_screens([:left], () => {
    write_file("file", before)
    make_link("file", "shortcut")
    result = run_command("link left.mprf left.mprf -o {out} --grid 2")
    if before.is_empty() or before.starts_with(mark) {
      expect result == nothing_clipped()
      expect read_file("file") == unchanging_table
    } else {
      as_profile = refused("{out}: a table can't replace a profile")
      expect result == if before.starts_with("MPRF") { as_profile } else { not_replaced(out) }
      expect read_file_bytes("file") == some(copy before)
    }
  })
}

test "a file that arrives while link runs is kept, but for the last moment" with scenarios {
  source = each("left.mprf", "left.csv")
  with_screens([:left], () => {
    contents = read_file_bytes(source) else []
    var lost_before = List<Int>()
    for operation in 1..=30 {
      out = "new{operation}"
      (_, arrival) = sim.pause_at_file_operation(
        operation,
        1m,
        () => run_command("link left.mprf left.mprf -o {out} --grid 2"),
        _ => write_file(out, contents),
      )

      if operation == 30 { expect arrival is none }  // So no operation was left out.
      if arrival is not none and read_file_bytes(out) != contents { lost_before.push(operation) }
    }

    // The last moment is the three file operations that put the finished table in place.
    expect lost_before.size <= 3
  })
}

test "a grid has from 2 to 256 steps" with scenarios {
  command = "link laptop.mprf office.mprf -o out --grid {each(1, 257)}"
  with_screens(examples, () => expect run_command(command).exit_code == 2)
}
