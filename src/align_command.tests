// Runs `align`: its colors, white, options and report. align_folder.tests has how it saves.
import server/scenarios { CommandResult, read_file, read_file_bytes, run_command, write_file }
import ./fixtures { cliff, diagonal }
import ./machine {
  align_three, expect_no_align, names_in, refused, three_screens, three_tables, unchanging_table,
  with_screens, write_profile,
}

test "align makes three screens agree, and clips nothing" with scenarios {
  with_screens(three_screens, () => {
    expect run_command("{align_three} -o . --grid 2") == CommandResult {
      stdout: """
        Shared white: 80 cd/m²
        White added: red 5.27%, green 0.00%, blue 0.00%

        left.cube: this screen can reach 100 cd/m²
        Clipped to this screen's range: 0 of 8 sampled colors.

        middle.cube: this screen can reach 80 cd/m²
        Clipped to this screen's range: 0 of 8 sampled colors.

        right.cube: this screen can reach 120 cd/m²
        Clipped to this screen's range: 0 of 8 sampled colors.

        """,
    }

    tables = three_tables()
    expect tables.map(table => copy table.lines()[9])
      == ["0.903548 0.903548 0.903548", "0.729732 0.729732 1.000000", "0.831678 0.812512 0.831678"]
    expect tables[0].lines()[3] == "0.903548 0.231632 0.231632"
  })
}

// One screen's part of align's report.
data Section { screen: Text, reach: Int, clipped: Int = 0, listing: Text = "" }

// The sections when the left screen is first, and nothing is clipped.
const left = Section { screen: "left", reach: 100 }
const middle = Section { screen: "middle", reach: 80 }
const right = Section { screen: "right", reach: 120 }

const nothing_added = "red 0.00%, green 0.00%, blue 0.00%"

// All that a successful align prints, in the form that the test above spells out.
fn report_of(white: Int, added: Str, sections: [Section], sampled: Str = "8") -> CommandResult {
  var stdout = "Shared white: {white} cd/m²\nWhite added: {added}\n"
  for section in sections {
    stdout.add("\n{section.screen}.cube: this screen can reach {section.reach} cd/m²\n")
    stdout.add(section.listing)
    stdout.add("Clipped to this screen's range: {section.clipped} of {sampled} sampled colors.\n")
  }

  CommandResult { stdout }
}

test "a vivid alignment lists and counts what it clips" with scenarios {
  listing = """
    color    sent as  out of range, as a share of the channel's full light
    #ff0000  #d40000  green 3.33% under
    #ff00ff  #d400d4  green 3.33% under


    """
  with_screens(three_screens, () => {
    expect run_command("{align_three} -o . --grid 2 --vivid")
      == report_of(80, nothing_added, [left, middle, Section { ..right, clipped: 2, listing }])

    expect three_tables()[2].starts_with("# Made by monlink. Entries clipped: 2 of 8\n")
    expect not run_command("{align_three} -o . --grid 2 --vivid --summary").stdout.contains("#")
  })
}

test "the first profile gives the colors, and --white the brightness" with scenarios {
  with_screens(three_screens, () => {
    sections = [Section { ..right, reach: 124 }, Section { ..left, reach: 98 }]
    expect run_command("align right.mprf left.mprf -o . --white 60 --summary")
      == report_of(60, nothing_added, sections, sampled: "4,913")
  })
}

test "--pale gives the shares of white" with scenarios {
  with_screens(three_screens, () => {
    expect run_command("{align_three} -o . --pale 6,1,2.5 --grid 2")
      == report_of(80, "red 6.00%, green 1.00%, blue 2.50%", [left, middle, right])

    tables = three_tables()
    expect [3, 4, 6].map(line => copy tables[0].lines()[line])
      == ["0.890303 0.241337 0.241337", "0.106874 0.870954 0.106874", "0.162097 0.162097 0.876814"]
    expect tables[2].lines()[3] == "0.819501 0.083635 0.222141"
  })
}

test "pinned shares keep the tables the same when a screen leaves" with scenarios {
  with_screens(three_screens, () => {
    expect run_command("{align_three} -o . --grid 2").exit_code == 0
    command = "align left.mprf middle.mprf -o other --pale 5.27,0,0 --grid 2"
    expect run_command(command)
      == report_of(80, "red 5.27%, green 0.00%, blue 0.00%", [left, middle])

    for name in ["left.cube", "middle.cube"] { expect read_file("other/{name}") == read_file(name) }
  })
}

test "--pale works with all the other options" with scenarios {
  with_screens(three_screens, () => {
    options = "--pale 100,0.05,10.00 --vivid --white 60 --grid 5 --summary"
    added = "red 100.00%, green 0.05%, blue 10.00%"
    expect run_command("{align_three} -o . {options}")
      == report_of(60, added, [left, middle, right], sampled: "125")
  })
}

test "a wrong --pale exits with 2, and changes no file" with scenarios {
  with_screens(three_screens, () => {
    for wrong in ["6,1", "6,1,2.555", "-6,1,2", "100.01,0,0"] {
      result = run_command("{align_three} -o other --pale {wrong}")
      expect result.exit_code == 2 and result.stdout.is_empty()
      expect result.stderr.contains("--pale") and result.stderr.contains("from 0 to 100")
    }

    expect names_in("other").is_empty()
    expect run_command("align --help").stdout.contains("--pale R,G,B")
  })
}

test "too little white is refused without --vivid, and clips with it" with scenarios {
  with_screens(three_screens, () => {
    command = "{align_three} -o other --pale 5.26,1,1 --grid 2"
    advice = "use at least --pale 5.27,0.00,0.00, or --vivid"
    expect_no_align(command, 1, ["right.mprf: this screen needs more white; {advice}"])

    lines = run_command("{command} --vivid").stdout.lines()
    expect lines[1] == "White added: red 5.26%, green 1.00%, blue 1.00%"
    expect lines.last() == "Clipped to this screen's range: 1 of 8 sampled colors."
  })
}

test "a lifted curve doesn't let too little white through" with scenarios {
  with_screens(three_screens, () => {
    expect run_command("set middle.mprf rcrv 0.001 1") == CommandResult {}
    command = "{align_three} -o other --grid 2 --summary --pale"
    advice = "use at least --pale 5.27,0.00,0.00, or --vivid"
    expect_no_align("{command} 5.26,0,0", 1, ["right.mprf: this screen needs more white; {advice}"])

    (red, clipped, options) = each(("5.27", 0, ""), ("5.26", 2, "--vivid"))
    sections = [left, Section { ..middle, clipped: 4 }, Section { ..right, clipped }]
    expect run_command("{command} {red},0,0 {options}")
      == report_of(80, "red {red}%, green 0.00%, blue 0.00%", sections)
  })
}

test "a white that's out of reach names each such screen, and changes no table" with scenarios {
  with_screens(three_screens, () => {
    expect run_command("{align_three} -o . --grid 2").exit_code == 0
    before = three_tables()
    expect run_command("{align_three} -o . --white 81")
      == refused("middle.mprf: this screen can reach 80 cd/m², but needs to reach 81")
    expect run_command("{align_three} -o . --white 120").stderr == """
      monlink: left.mprf: this screen can reach 100 cd/m², but needs to reach 120
      monlink: middle.mprf: this screen can reach 80 cd/m², but needs to reach 120

      """
    expect three_tables() == before
  })
}

test "align names each screen whose colors fall short" with scenarios {
  with_screens(three_screens, () => {
    for name in ["middle", "right"] {
      expect run_command("set {name}.mprf mtrx 35 35 30 36 72 12 18 7 95") == CommandResult {}
    }

    reason = "this screen can't show the first's colors, even with 100% white added"
    expect_no_align("{align_three} -o other", 1, ["middle.mprf: {reason}", "right.mprf: {reason}"])
  })
}

test "align refuses a reach below 1, and a white with no luminance" with scenarios {
  with_screens(three_screens, () => {
    expect run_command("set right.mprf gcrv 0 0.001") == CommandResult {}
    too_dim = "right.mprf: this screen can reach 0 cd/m², but needs to reach 1"
    expect_no_align("{align_three} -o other", 1, [too_dim])
    expect run_command("set left.mprf mtrx 1 0 0 0 -1 0 0 0 1") == CommandResult {}
    no_white = "left.mprf: white has no positive luminance"
    expect_no_align("{align_three} -o other --vivid", 1, [no_white])
  })
}

test "align gives every fault of each profile, even after a damaged one" with scenarios {
  with_screens(three_screens, () => {
    expect run_command("remove left.mprf mtrx").exit_code == 0
    expect run_command("set left.mprf rcrv 1 0").exit_code == 0
    expect run_command("remove right.mprf bcrv").exit_code == 0
    expect_no_align("align left.mprf left.csv middle.mprf right.mprf -o other", 1, [
      "left.mprf can't be linked: curve rcrv runs backward at sample 2 of 2",
      "left.mprf can't be linked: tag mtrx is missing",
      "left.csv: it isn't a profile",
      "right.mprf can't be linked: tag bcrv is missing",
    ])
  })
}

test "align takes two to eight profiles, and a white from 1" with scenarios {
  with_screens(three_screens, () => {
    names = List.filled_by(9, at => "p{at}")
    for name in names { write_file(name, read_file_bytes("left.mprf") else []) }
    for wrong in ["p0", names.join(" "), "p0 p1 --white 0", "p0 p1 --white 1.5", "p0 p1 --grid 1"] {
      result = run_command("align {wrong} -o other")
      expect result.exit_code == 2 and result.stdout.is_empty()
    }

    expect run_command("align p0 p1 -o other --white {"9".repeat(30)}").exit_code == 1
    expect names_in("other").is_empty()
    expect run_command("align {names[..8].join(" ")} -o other --grid 2").exit_code == 0
    expect names_in("other") == names[..8].map(name => "{name}.cube")
    expect read_file("other/p7.cube") == unchanging_table
  })
}

test "align counts what's between a screen's steps, and says if it has no reach" with scenarios {
  with_screens(three_screens, () => {
    matrix = diagonal(10_000_000, 10_000_000, 10_000_000)
    write_profile("cliff", matrix, cliff())
    expect run_command("set right.mprf mtrx -1 0 0 0 -1 0 0 0 -1") == CommandResult {}
    result = run_command("align cliff right.mprf -o . --grid 2 --white 30 --vivid --summary")
    expect result.stdout.lines()[3..] == [
      "cliff.cube: this screen can reach 100 cd/m²",
      "Clipped to this screen's range: 0 of 8 sampled colors.",
      "In range, but between this screen's steps: 7 of 8 sampled colors.",
      "",
      "right.cube: this screen sets no limit on white",
      "Clipped to this screen's range: 7 of 8 sampled colors.",
    ]
  })
}
