// These tests run the real main on a simulated machine.
import server/scenarios {
  CommandResult, check_all_or_nothing, check_concurrent, read_file, read_file_bytes, run_command,
  write_file,
}
import file_details
import sim
import system
import ./fixtures { cliff, diagonal }
import ./machine {
  Monitor, examples, make_folder, make_link, names_in, not_replaced, refused, set_mode,
  three_screens, unchanging_table, with_screens, write_profile,
}
import ./profile { Profile, Span, Tag }
import ./profile_format
import ./tags

// Red's luminance drops by 0.001 cd/m², which is within a meter's noise.
const dip = "5,0,0,0.108,0.104,0.1\n6,0,0,0.108,0.103,0.1\n"
const dip_fault = "runs backward at sample 7 of 256"

fn write_dip() { write_file("dip.csv", "{Monitor.left.csv()}{dip}") }

fn saved_profile(path: Str) -> Profile {
  profile_format.decode(read_file_bytes(path) else []) catch e { panic("{e}") }
}

const foreign = Signature { code: 0x00ff1b0a }

// Adds a tag as another tool might, whose bytes straddle the laptop's name and its red curve.
fn add_foreign_tag() {
  before = saved_profile("laptop.mprf")
  tag = Tag { signature: foreign, span: Span { offset: 3, size: 5 } }
  after = Profile.from_parts(before.tags + [tag], before.data) catch e { panic("{e}") }
  write_file("laptop.mprf", profile_format.encode(after))
}

test "building over a profile replaces what's measured, and keeps the rest" with scenarios {
  with_screens(examples, () => {
    add_foreign_tag()
    expect run_command("build office.csv -o laptop.mprf") == CommandResult {}
    rebuilt = saved_profile("laptop.mprf")
    fresh = saved_profile("office.mprf")
    for tag in fresh.tags {
      expect rebuilt.get(tag.signature) == fresh.get(tag.signature)
    }

    expect rebuilt.get(tags.name) == some("Laptop".bytes)
    expect rebuilt.get(foreign) == some("top\0\0".bytes)
  })
}

test "build won't write over a file that isn't a profile" with scenarios {
  with_screens(examples, () => {
    expect run_command("build laptop.csv -o laptop.csv")
      == refused("laptop.csv: it isn't a profile")
    expect read_file("laptop.csv") == Monitor.laptop.csv()
  })
}

test "build tells of ignored patches and backward readings" with scenarios {
  with_screens(examples, () => {
    write_file("noisy.csv", concat([Monitor.laptop.csv(), "9,9,9,1,1,1\n0,129,0,1,1,1\n"]))
    expect run_command("build noisy.csv -o noisy") == CommandResult {
      stderr: """
        monlink: warning: noisy can't be linked: curve gcrv runs backward at sample 130 of 256
        monlink: note: ignored 1 patch of mixed color

        """,
    }
  })
}

test "readings that run backward in any channel end in a blocked link" with scenarios {
  (row, fault) = each(
    ("1,0,0,1,0.119,1", "rcrv runs backward at sample 2"),
    ("0,129,0,1,18.010,1", "gcrv runs backward at sample 130"),
    ("0,0,254,1,15.811,1", "bcrv runs backward at sample 256"),
  )
  with_screens(examples, () => {
    write_file("noisy.csv", concat([Monitor.laptop.csv(), row]))
    expect run_command("build noisy.csv -o noisy").exit_code == 0
    expect run_command("link office.mprf noisy -o out.cube")
      == refused("noisy can't be linked: curve {fault} of 256")
    expect read_file("out.cube") is none
  })
}

test "a dip doesn't cost a profile that can be linked" with scenarios {
  options = each("", "--name Noisy")
  with_screens([:left], () => {
    write_dip()
    before = read_file_bytes("left.mprf")
    expect run_command("build dip.csv -o left.mprf {options}") == CommandResult {
      exit_code: 1,
      stderr: """
        monlink: left.mprf: the new profile couldn't be linked: curve rcrv {dip_fault}
        monlink: left.mprf: the old profile was kept

        """,
    }

    expect read_file_bytes("left.mprf") == before
  })
}

test "a build that's refused gives each fault of the new profile" with scenarios {
  with_screens([:left], () => {
    // Blue reads just as red does, and is brighter at 254 than at 255.
    twins = Monitor.left.csv().replace("18.1,7.1,95.1", "41.1,21.1,2.1")
    write_file("bad.csv", "{twins}{dip}0,0,254,42,22,2\n")
    expect run_command("build bad.csv -o left.mprf").stderr == """
      monlink: left.mprf: the new profile couldn't be linked: curve rcrv {dip_fault}
      monlink: left.mprf: the new profile couldn't be linked: curve bcrv runs backward at sample 256 of 256
      monlink: left.mprf: the new profile couldn't be linked: matrix mtrx can't be inverted
      monlink: left.mprf: the old profile was kept

      """
  })
}

test "a dip doesn't replace a good profile that's built at the same time" with scenarios {
  (noisy, good) = ("build dip.csv -o new", "build left.csv -o new")
  (first, second) = each((noisy, good), (good, noisy))
  with_screens([:left], () => {
    write_dip()
    check_concurrent(first, second)
  })
}

test "a dip is saved in a new file, an empty one, or a profile that's blocked" with scenarios {
  out = each("new.mprf", "empty.mprf", "left.mprf")
  with_screens([:left], () => {
    write_dip()
    write_file("empty.mprf", "")
    expect run_command("remove left.mprf mtrx").exit_code == 0
    expect run_command("build dip.csv -o {out}") == CommandResult {
      stderr: "monlink: warning: {out} can't be linked: curve rcrv {dip_fault}\n",
    }

    expect run_command("get {out} rcrv").stdout.contains(" 0.00019048 0.00014286 ")
  })
}

fn white_warning(white: Str, channels: Str) -> Text {
  "monlink: warning: white is {white} cd/m² above black, but the channels add up to {channels}\n"
}

test "a white that's boosted or dimmed is saved as before, with a warning" with scenarios {
  (rows, white, ignored) = each(
    ("255,255,255,190.1,200.1,218.1\n", "200.00", "1 patch"),
    ("255,255,255,91,95.5,104\n255,255,255,90,94.5,103\n", "94.90", "2 patches"),
  )
  with_screens([:left], () => {
    write_file("white.csv", "{Monitor.left.csv()}{rows}")
    note = "monlink: note: ignored {ignored} of mixed color\n"
    expect run_command("build white.csv -o white.mprf")
      == CommandResult { stderr: "{white_warning(white, "100.00")}{note}" }
    expect read_file_bytes("white.mprf") == read_file_bytes("left.mprf")
  })
}

test "a build warns of white only if it saves, even a profile that's blocked" with scenarios {
  with_screens([:left], () => {
    write_dip()
    write_file("both.csv", "{Monitor.left.csv()}{dip}255,255,255,0,-1000000,0\n")
    warning = white_warning("-1000000.10", "100.00")
    expect run_command("build both.csv -o left.mprf") == run_command("build dip.csv -o left.mprf")
    saved = run_command("build both.csv -o new.mprf")
    expect saved.exit_code == 0
      and saved.stderr.contains(dip_fault)
      and saved.stderr.contains(warning)
  })
}

// Two readings of a color, whose luminances have this mean, in thousandths of a cd/m².
fn two_rows(color: Str, x_and_z: (Int, Int), mean: Int, error: i8) -> Text {
  [mean + error, mean - error].map(y => "{color},{x_and_z.0},{y}e-3,{x_and_z.1}\n").join("")
}

// Thousandths as a warning gives them, with a half rounded away from 0.
fn two_places(thousandths: Int) -> Text {
  hundredths = (thousandths.abs() + 5) / 10
  sign = if thousandths < 0 and hundredths > 0 { "-" } else { "" }
  "{sign}{hundredths / 100}.{(hundredths % 100).zero_pad(2)}"
}

test "a build warns if, and only if, white is more than 5% off" (
  black: i16,
  rises: [u16; 3],
  errors: [i8; 5],
  any_excess: i16,
) with scenarios {
  // Each channel's light is a multiple of 20, so that white can be exactly 5% off.
  lights = rises.map(rise => 20 * (Int(rise) + 1))
  sum = lights.sum()
  edge = sum / 20
  white = sum + each(edge, edge + 1, -edge, -edge - 1, Int(any_excess))
  rows = [
    "red,green,blue,X,Y,Z\n",
    two_rows("255,255,255", (1, 1), black + white, errors[0]),
    two_rows("0,0,0", (0, 0), black, errors[1]),
    two_rows("255,0,0", (41, 0), black + lights[0], errors[2]),
    two_rows("0,255,0", (0, 0), black + lights[1], errors[3]),
    two_rows("0,0,255", (0, 95), black + lights[2], errors[4]),
    "255,255,254,9,9,9\n255,0,255,9,9,9\n128,128,128,9,9,9\n",
  ]
  is_off = 100 * white > 105 * sum or 100 * white < 95 * sum
  warning = if is_off { white_warning(two_places(white), two_places(sum)) } else { "" }
  with_screens([:left], () => {
    write_file("white.csv", rows.join(""))
    expect run_command("build white.csv -o left.mprf")
      == CommandResult { stderr: "{warning}monlink: note: ignored 5 patches of mixed color\n" }
  })
}

test "bad or missing measurements make no profile" with scenarios {
  with_screens(examples, () => {
    write_file("bad.csv", "red,green,blue,X,Y,Z\n0,0,0,1,NaN,1\n")
    expect run_command("build bad.csv -o new")
      == refused("bad.csv: Y: must be a number from -1,000,000 to 1,000,000, on line 2")
    expect run_command("build gone.csv -o new")
      == CommandResult { exit_code: 2, stderr: "monlink: gone.csv: no such file or folder\n" }
    expect read_file_bytes("new") is none
  })
}

const dittos = """
  red,green,blue,X,Y,Z,note
  0,0,0,0.1,0.1,0.1,warm
  64,0,0,2.15,1.15,0.2,"
  128,0,0,10.35,5.35,0.6,
  192,0,0,22.65,11.65,1.2,"
  255,0,0,41.1,21.1,2.1,
  0,255,0,36.1,72.1,12.1,
  0,0,255,18.1,7.1,95.1,

  """

test "ditto marks that would hide readings are refused, and nothing is saved" with scenarios {
  out = each("new.mprf", "left.mprf")
  with_screens([:left], () => {
    write_file("ditto.csv", dittos)
    before = read_file_bytes(out)
    reason = "a cell can't hold a line break, but the quote on line 3 isn't closed there"
    expect run_command("build ditto.csv -o {out}") == refused("ditto.csv: {reason}")
    expect read_file_bytes(out) == before
  })
}

test "quoted cells on one line are read" with scenarios {
  with_screens([:left], () => {
    rows = [
      "red,green,blue,X,Y,Z,note",
      `0,0,0,0.1,0.1,0.1,"warm, 27"" screen"`,
      `255,0,0,41.1,21.1,2.1,""""`,
      `0,255,0,36.1,72.1,12.1,""""`,
      "0,0,255,18.1,7.1,95.1,",
    ]
    write_file("quoted.csv", rows.map(row => "{row}\r\n").join(""))
    expect run_command("build quoted.csv -o quoted.mprf") == CommandResult {}
    expect read_file_bytes("quoted.mprf") == read_file_bytes("left.mprf")
  })
}

test "inspect lists a profile, and refuses a damaged one" with scenarios {
  with_screens(examples, () => {
    add_foreign_tag()
    listing = run_command("inspect laptop.mprf").stdout.lines()
    expect listing[1] == "name            0      6  Laptop (shares bytes with 0x00ff1b0a)"
    expect listing.last() == "It can be linked."

    write_file("half", (read_file_bytes("laptop.mprf") else [])[..1000])
    expect run_command("inspect half") == refused("half: the profile is cut short")
  })
}

test "editing a curve leaves the others that shared its block" with scenarios {
  with_screens(examples, () => {
    for tag in ["rcrv", "gcrv", "bcrv"] {
      expect run_command("set laptop.mprf {tag} 0 0.25 1") == CommandResult {}
    }

    directory = saved_profile("laptop.mprf").tags
    expect directory[1].span == directory[2].span == directory[3].span
    expect run_command("set laptop.mprf gcrv 0 0.75 1") == CommandResult {}
    expect run_command("get laptop.mprf gcrv") == CommandResult { stdout: "0 0.75 1\n" }
    expect run_command("remove laptop.mprf rcrv") == CommandResult {
      stderr: "monlink: warning: laptop.mprf can't be linked: tag rcrv is missing\n",
    }

    expect run_command("get laptop.mprf bcrv") == CommandResult { stdout: "0 0.25 1\n" }
  })
}

test "an unknown tag outlives the tags that it overlapped" with scenarios {
  with_screens(examples, () => {
    add_foreign_tag()
    expect run_command("set laptop.mprf name Left screen") == CommandResult {}
    expect run_command("remove laptop.mprf rcrv").exit_code == 0
    expect run_command("get laptop.mprf name").stdout == "Left screen\n"
    expect run_command("get laptop.mprf 0x00ff1b0a --hex").stdout == "746f700000\n"
  })
}

test "a refused edit changes nothing" with scenarios {
  with_screens(examples, () => {
    before = read_file_bytes("laptop.mprf")
    expect run_command("set laptop.mprf mtrx 1 -2 3") == refused("tag mtrx needs 9 numbers")
    expect run_command("set laptop.mprf rcvr 00 01")
      == refused("tag rcvr is unknown, so it needs --hex")
    expect run_command("remove laptop.mprf gone") == refused("laptop.mprf: it has no tag gone")
    expect run_command("get laptop.mprf gone") == refused("laptop.mprf: it has no tag gone")
    expect run_command("set laptop.mprf toolong 1").exit_code == 2
    expect read_file_bytes("laptop.mprf") == before
    expect run_command("set typo name x").exit_code == 2
    expect run_command("remove typo name").exit_code == 2
    expect read_file_bytes("typo") is none
  })
}

// How the program is handed an argument, whose bytes needn't be UTF-8.
fn typed(pieces: [[u8]]) -> Text { system.decode_file_name(concat(pieces)) }

test "a name that isn't UTF-8 is refused" with scenarios {
  command = each("set laptop.mprf name", "build office.csv -o laptop.mprf --name")
  with_screens(examples, () => {
    before = read_file_bytes("laptop.mprf")
    expect run_command("{command} {typed(["B", [0xfc], "ro"])}")
      == refused("tag name needs UTF-8 text")
    expect read_file_bytes("laptop.mprf") == before
  })
}

test "a name is saved as it was typed" with scenarios {
  command = each("set laptop.mprf name", "build office.csv -o laptop.mprf --name")

  // The second is a character that also stands for a stray byte in an argument.
  name = each("Büro", "\u{10fefc}")
  with_screens(examples, () => {
    expect run_command("{command} {typed([name])}") == CommandResult {}
    expect saved_profile("laptop.mprf").get(tags.name) == some(name.bytes)
  })
}

test "a signature is the four bytes that were typed" with scenarios {
  with_screens(examples, () => {
    expect run_command("set laptop.mprf {typed(["caf", [0xe9]])} --hex 01") == CommandResult {}
    expect run_command("get laptop.mprf 0x636166e9 --hex") == CommandResult { stdout: "01\n" }
    expect run_command("set laptop.mprf {typed([[0xe9]])} --hex 01").exit_code == 2
  })
}

fn nothing_clipped() -> CommandResult {
  CommandResult { stdout: "Clipped to the second screen's range: 0 of 8 sampled colors.\n" }
}

test "a screen linked to itself gets a table that changes nothing" with scenarios {
  with_screens(examples, () => {
    expect run_command("link office.mprf office.mprf -o same.cube --grid 2") == nothing_clipped()
    expect read_file("same.cube") == unchanging_table
  })
}

test "the report lists and counts what the second screen can't show" with scenarios {
  with_screens(examples, () => {
    lines = run_command("link office.mprf laptop.mprf -o out.cube").stdout.lines()
    count = lines.count(line => line.starts_with("#"))
    summary = "Clipped to the second screen's range: {count.with_commas()} of 4,913 sampled colors."
    expect lines.last() == summary
    expect (read_file("out.cube") else "").lines().first()
      == "# Made by monlink. Entries clipped: {count} of 4913"
    expect lines.any(line => line.starts_with("#ff0000"))
    expect not lines.any(line => line.starts_with("#808080"))
    expect run_command("link office.mprf laptop.mprf -o out.cube --summary")
      == CommandResult { stdout: "{summary}\n" }
  })
}

test "the report lists and counts the colors that a curve jumps over" with scenarios {
  with_screens(examples, () => {
    matrix = diagonal(10_000_000, 10_000_000, 10_000_000)
    write_profile("smooth", matrix)
    write_profile("cliff", matrix, cliff())
    summary = """
      Clipped to the second screen's range: 0 of 27 sampled colors.
      In range, but between the second screen's steps: 19 of 27 sampled colors.

      """
    expect run_command("link smooth cliff -o out.cube --grid 3 --summary")
      == CommandResult { stdout: summary }

    report = run_command("link smooth cliff -o out.cube --grid 3").stdout
    expect report.lines().count(line => line.starts_with("#")) == 19
    expect report.contains("#800000  #800000  X 50.00 high\n") and report.ends_with(summary)
  })
}

test "a fault on either side blocks the link, and leaves the old table" with scenarios {
  (value, fault) = each(
    ("bcrv 0 0.5 0.49999999 1", "curve bcrv runs backward at sample 3 of 4"),
    ("mtrx 0.1 0.2 0.3 0.4 0.5 0.6 0.7 0.8 0.9", "matrix mtrx can't be inverted"),
  )
  pair = each("laptop.mprf office.mprf", "office.mprf laptop.mprf")
  with_screens(examples, () => {
    write_file("out.cube", "old")
    expect run_command("set laptop.mprf {value}").exit_code == 0
    expect run_command("link {pair} -o out.cube") == refused("laptop.mprf can't be linked: {fault}")
    expect read_file("out.cube") == "old"
  })
}

test "a table never replaces a profile" with scenarios {
  with_screens(examples, () => {
    for out in ["laptop.mprf", "office.mprf"] {
      before = read_file_bytes(out)
      expect run_command("link laptop.mprf laptop.mprf -o {out}")
        == refused("{out}: a table can't replace a profile")
      expect read_file_bytes(out) == before
    }
  })
}

test "a table doesn't replace measurements, or another tool's table" with scenarios {
  out = each("left.csv", "film.cube")
  with_screens([:left], () => {
    write_file("film.cube", "TITLE \"Film look\"\nLUT_3D_SIZE 2\n{"0.5 0.5 0.5\n".repeat(8)}")
    before = read_file_bytes(out)
    expect run_command("link left.mprf left.mprf -o {out} --grid 2") == not_replaced(out)
    expect read_file_bytes(out) == before
  })
}

test "a table replaces one of monlink's own" with scenarios {
  with_screens([:left], () => {
    heading = "# Made by monlink. Entries clipped: 8 of 8\nLUT_3D_SIZE 2\n"
    write_file("old.cube", "{heading}{"1.000000 1.000000 1.000000\n".repeat(8)}")
    expect run_command("link left.mprf left.mprf -o old.cube --grid 2") == nothing_clipped()
    expect read_file("old.cube") == unchanging_table
  })
}

test "a table replaces a file only if it's empty, or begins as monlink's do" (
  is_whole_mark: Bool,
  mark_size: u8,
  rest: List<u8>,
) with scenarios {
  mark = "# Made by monlink."
  before = concat([mark.first_bytes(if is_whole_mark { mark.size } else { mark_size % 19 }), rest])
  out = each("file", "shortcut")
  with_screens([:left], () => {
    write_file("file", before)
    make_link("file", "shortcut")
    result = run_command("link left.mprf left.mprf -o {out} --grid 2")
    if before.is_empty() or before.starts_with(mark) {
      expect result == nothing_clipped()
      expect read_file("file") == unchanging_table
    } else {
      as_profile = refused("{out}: a table can't replace a profile")
      expect result == if before.starts_with("MPRF") { as_profile } else { not_replaced(out) }
      expect read_file_bytes("file") == some(copy before)
    }
  })
}

test "a file that arrives while link runs is kept, but for the last moment" with scenarios {
  source = each("left.mprf", "left.csv")
  with_screens([:left], () => {
    contents = read_file_bytes(source) else []
    var lost_before = List<Int>()
    for operation in 1..=30 {
      out = "new{operation}"
      (_, arrival) = sim.pause_at_file_operation(
        operation,
        1m,
        () => run_command("link left.mprf left.mprf -o {out} --grid 2"),
        _ => write_file(out, contents),
      )

      if operation == 30 { expect arrival is none }  // So no operation was left out.
      if arrival is not none and read_file_bytes(out) != contents { lost_before.push(operation) }
    }

    // The last moment is the three file operations that put the finished table in place.
    expect lost_before.size <= 3
  })
}

test "a grid has from 2 to 256 steps" with scenarios {
  command = "link laptop.mprf office.mprf -o out --grid {each(1, 257)}"
  with_screens(examples, () => expect run_command(command).exit_code == 2)
}

table Writer | arguments: Str {
  build      | "build office.csv -o laptop.mprf"
  set        | "set laptop.mprf acme --hex c0ffee"
  remove     | "remove laptop.mprf name"
  link       | "link office.mprf laptop.mprf -o out.cube --grid 2"
}

test "whatever fails, a file is the old one or the new one" (writer: Writer) with scenarios {
  with_screens(examples, () => check_all_or_nothing(writer.arguments))
}

test "two commands at once act as if one ran after the other" (first: Writer, second: Writer)
    with scenarios {
  with_screens(examples, () => check_concurrent(first.arguments, second.arguments))
}

test "a link and a build that make the same file don't both succeed" with scenarios {
  (link, build) = ("link office.mprf laptop.mprf -o new --grid 2", "build office.csv -o new")
  (first, second) = each((link, build), (build, link))
  starts_empty = each(false, true)
  with_screens(examples, () => {
    if starts_empty { write_file("new", "") }

    // A link that meets a build in the middle of its save gives way, and writes nothing.
    check_concurrent(first, second, busy: ["new: it's busy"])
  })
}

const align_three = "align left.mprf middle.mprf right.mprf"

fn three_tables() -> List<Text> {
  ["left", "middle", "right"].map(name => read_file("{name}.cube") else "")
}

test "align makes three screens agree, and clips nothing" with scenarios {
  with_screens(three_screens, () => {
    expect run_command("{align_three} -o . --grid 2") == CommandResult {
      stdout: """
        Shared white: 80 cd/m²
        White added: red 5.27%, green 0.00%, blue 0.00%

        left.cube: this screen can reach 100 cd/m²
        Clipped to this screen's range: 0 of 8 sampled colors.

        middle.cube: this screen can reach 80 cd/m²
        Clipped to this screen's range: 0 of 8 sampled colors.

        right.cube: this screen can reach 120 cd/m²
        Clipped to this screen's range: 0 of 8 sampled colors.

        """,
    }

    tables = three_tables()
    expect tables.map(table => copy table.lines()[9])
      == ["0.903548 0.903548 0.903548", "0.729732 0.729732 1.000000", "0.831678 0.812512 0.831678"]
    expect tables[0].lines()[3] == "0.903548 0.231632 0.231632"
  })
}

// One screen's part of align's report.
data Section { screen: Text, reach: Int, clipped: Int = 0, listing: Text = "" }

// The sections when the left screen is first, and nothing is clipped.
const left = Section { screen: "left", reach: 100 }
const middle = Section { screen: "middle", reach: 80 }
const right = Section { screen: "right", reach: 120 }

const nothing_added = "red 0.00%, green 0.00%, blue 0.00%"

// All that a successful align prints, in the form that the test above spells out.
fn report_of(white: Int, added: Str, sections: [Section], sampled: Str = "8") -> CommandResult {
  var stdout = "Shared white: {white} cd/m²\nWhite added: {added}\n"
  for section in sections {
    stdout.add("\n{section.screen}.cube: this screen can reach {section.reach} cd/m²\n")
    stdout.add(section.listing)
    stdout.add("Clipped to this screen's range: {section.clipped} of {sampled} sampled colors.\n")
  }

  CommandResult { stdout }
}

test "a vivid alignment lists and counts what it clips" with scenarios {
  listing = """
    color    sent as  out of range, as a share of the channel's full light
    #ff0000  #d40000  green 3.33% under
    #ff00ff  #d400d4  green 3.33% under


    """
  with_screens(three_screens, () => {
    expect run_command("{align_three} -o . --grid 2 --vivid")
      == report_of(80, nothing_added, [left, middle, Section { ..right, clipped: 2, listing }])

    expect three_tables()[2].starts_with("# Made by monlink. Entries clipped: 2 of 8\n")
    expect not run_command("{align_three} -o . --grid 2 --vivid --summary").stdout.contains("#")
  })
}

test "the first profile gives the colors, and --white the brightness" with scenarios {
  with_screens(three_screens, () => {
    sections = [Section { ..right, reach: 124 }, Section { ..left, reach: 98 }]
    expect run_command("align right.mprf left.mprf -o . --white 60 --summary")
      == report_of(60, nothing_added, sections, sampled: "4,913")
  })
}

test "--pale gives the shares of white" with scenarios {
  with_screens(three_screens, () => {
    expect run_command("{align_three} -o . --pale 6,1,2.5 --grid 2")
      == report_of(80, "red 6.00%, green 1.00%, blue 2.50%", [left, middle, right])

    tables = three_tables()
    expect [3, 4, 6].map(line => copy tables[0].lines()[line])
      == ["0.890303 0.241337 0.241337", "0.106874 0.870954 0.106874", "0.162097 0.162097 0.876814"]
    expect tables[2].lines()[3] == "0.819501 0.083635 0.222141"
  })
}

test "pinned shares keep the tables the same when a screen leaves" with scenarios {
  with_screens(three_screens, () => {
    expect run_command("{align_three} -o . --grid 2").exit_code == 0
    command = "align left.mprf middle.mprf -o other --pale 5.27,0,0 --grid 2"
    expect run_command(command)
      == report_of(80, "red 5.27%, green 0.00%, blue 0.00%", [left, middle])

    for name in ["left.cube", "middle.cube"] { expect read_file("other/{name}") == read_file(name) }
  })
}

test "--pale works with all the other options" with scenarios {
  with_screens(three_screens, () => {
    options = "--pale 100,0.05,10.00 --vivid --white 60 --grid 5 --summary"
    added = "red 100.00%, green 0.05%, blue 10.00%"
    expect run_command("{align_three} -o . {options}")
      == report_of(60, added, [left, middle, right], sampled: "125")
  })
}

test "a wrong --pale exits with 2, and changes no file" with scenarios {
  with_screens(three_screens, () => {
    for wrong in ["6,1", "6,1,2.555", "-6,1,2", "100.01,0,0"] {
      result = run_command("{align_three} -o other --pale {wrong}")
      expect result.exit_code == 2 and result.stdout.is_empty()
      expect result.stderr.contains("--pale") and result.stderr.contains("from 0 to 100")
    }

    expect names_in("other").is_empty()
    expect run_command("align --help").stdout.contains("--pale R,G,B")
  })
}

test "too little white is refused without --vivid, and clips with it" with scenarios {
  with_screens(three_screens, () => {
    command = "{align_three} -o other --pale 5.26,1,1 --grid 2"
    advice = "use at least --pale 5.27,0.00,0.00, or --vivid"
    expect_no_align(command, 1, ["right.mprf: this screen needs more white; {advice}"])

    lines = run_command("{command} --vivid").stdout.lines()
    expect lines[1] == "White added: red 5.26%, green 1.00%, blue 1.00%"
    expect lines.last() == "Clipped to this screen's range: 1 of 8 sampled colors."
  })
}

test "a white that's out of reach names each such screen, and changes no table" with scenarios {
  with_screens(three_screens, () => {
    expect run_command("{align_three} -o . --grid 2").exit_code == 0
    before = three_tables()
    expect run_command("{align_three} -o . --white 81")
      == refused("middle.mprf: this screen can reach 80 cd/m², but needs to reach 81")
    expect run_command("{align_three} -o . --white 120").stderr == """
      monlink: left.mprf: this screen can reach 100 cd/m², but needs to reach 120
      monlink: middle.mprf: this screen can reach 80 cd/m², but needs to reach 120

      """
    expect three_tables() == before
  })
}

test "if one table's place is taken, none is saved" with scenarios {
  with_screens(three_screens, () => {
    write_file("other/right.cube", "TITLE \"Film look\"\n")
    expect run_command("{align_three} -o other") == not_replaced("other/right.cube")
    expect names_in("other") == ["right.cube"]
    expect read_file("other/right.cube") == "TITLE \"Film look\"\n"
  })
}

// Runs an align that has to save nothing in the folder `other`, and to print no report.
fn expect_no_align(command: Str, exit_code: Int, messages: [Text]) {
  before = names_in("other")
  stderr = messages.map(message => "monlink: {message}\n").join("")
  expect run_command(command) == CommandResult { exit_code, stderr }
  expect names_in("other") == before
}

test "align names each screen whose colors fall short" with scenarios {
  with_screens(three_screens, () => {
    for name in ["middle", "right"] {
      expect run_command("set {name}.mprf mtrx 35 35 30 36 72 12 18 7 95") == CommandResult {}
    }

    reason = "this screen can't show the first's colors, even with 100% white added"
    expect_no_align("{align_three} -o other", 1, ["middle.mprf: {reason}", "right.mprf: {reason}"])
  })
}

test "align refuses a reach below 1, and a white with no luminance" with scenarios {
  with_screens(three_screens, () => {
    expect run_command("set right.mprf gcrv 0 0.001") == CommandResult {}
    too_dim = "right.mprf: this screen can reach 0 cd/m², but needs to reach 1"
    expect_no_align("{align_three} -o other", 1, [too_dim])
    expect run_command("set left.mprf mtrx 1 0 0 0 -1 0 0 0 1") == CommandResult {}
    no_white = "left.mprf: white has no positive luminance"
    expect_no_align("{align_three} -o other --vivid", 1, [no_white])
  })
}

test "align gives every fault of each profile, even after a damaged one" with scenarios {
  with_screens(three_screens, () => {
    expect run_command("remove left.mprf mtrx").exit_code == 0
    expect run_command("set left.mprf rcrv 1 0").exit_code == 0
    expect run_command("remove right.mprf bcrv").exit_code == 0
    expect_no_align("align left.mprf left.csv middle.mprf right.mprf -o other", 1, [
      "left.mprf can't be linked: curve rcrv runs backward at sample 2 of 2",
      "left.mprf can't be linked: tag mtrx is missing",
      "left.csv: it isn't a profile",
      "right.mprf can't be linked: tag bcrv is missing",
    ])
  })
}

test "a missing folder or profile, or a name that's used twice, exits with 2" with scenarios {
  (arguments, message) = each(
    ("right.mprf -o gone", "gone: no such file or folder"),
    ("right.mprf -o right.csv", "right.csv: it isn't a folder"),
    ("gone.mprf -o other", "gone.mprf: no such file or folder"),
    ("left -o other", "two tables would be one file: other/left.cube and other/left.cube"),
  )
  with_screens(three_screens, () => {
    write_file("left", read_file_bytes("right.mprf") else [])

    // This comes before the refusal of left.csv.
    expect_no_align("align left.csv left.mprf {arguments}", 2, [message])
  })
}

test "align takes two to eight profiles, and a white from 1" with scenarios {
  with_screens(three_screens, () => {
    names = List.filled_by(9, at => "p{at}")
    for name in names { write_file(name, read_file_bytes("left.mprf") else []) }
    for wrong in ["p0", names.join(" "), "p0 p1 --white 0", "p0 p1 --white 1.5", "p0 p1 --grid 1"] {
      result = run_command("align {wrong} -o other")
      expect result.exit_code == 2 and result.stdout.is_empty()
    }

    expect run_command("align p0 p1 -o other --white {"9".repeat(30)}").exit_code == 1
    expect names_in("other").is_empty()
    expect run_command("align {names[..8].join(" ")} -o other --grid 2").exit_code == 0
    expect names_in("other") == names[..8].map(name => "{name}.cube")
    expect read_file("other/p7.cube") == unchanging_table
  })
}

test "a table has its profile's file name, with .cube for a final .mprf" with scenarios {
  (profile, table) = each(
    ("other/a.mprf", "a.cube"),
    ("a.mprf.mprf", "a.mprf.cube"),
    ("a.mprf.old", "a.mprf.old.cube"),
    ("a.MPRF", "a.MPRF.cube"),
    (".mprf", ".cube"),
  )
  with_screens(three_screens, () => {
    write_file(profile, read_file_bytes("left.mprf") else [])
    result = run_command("align left.mprf {profile} -o . --grid 2")
    expect result.stdout.contains("\n\n{table}: this screen can reach 100 cd/m²\n")
    expect read_file(table) == unchanging_table
  })
}

test "align counts what's between a screen's steps, and says if it has no reach" with scenarios {
  with_screens(three_screens, () => {
    matrix = diagonal(10_000_000, 10_000_000, 10_000_000)
    write_profile("cliff", matrix, cliff())
    expect run_command("set right.mprf mtrx -1 0 0 0 -1 0 0 0 -1") == CommandResult {}
    result = run_command("align cliff right.mprf -o . --grid 2 --white 30 --vivid --summary")
    expect result.stdout.lines()[3..] == [
      "cliff.cube: this screen can reach 100 cd/m²",
      "Clipped to this screen's range: 0 of 8 sampled colors.",
      "In range, but between this screen's steps: 7 of 8 sampled colors.",
      "",
      "right.cube: this screen sets no limit on white",
      "Clipped to this screen's range: 7 of 8 sampled colors.",
    ]
  })
}

test "whatever fails, each of align's tables is the old one or the new one" with scenarios {
  with_screens(three_screens, () => {
    command = "{align_three} -o . --grid 2"
    expect run_command(command).exit_code == 0
    new = three_tables()
    expect run_command("{command} --white 50").exit_code == 0
    old_ones = three_tables()
    result = simulate(() => run_command(command))
    for at, table in three_tables() {
      expect table == new[at] or (result.exit_code != 0 and table == old_ones[at])
    }
  })
}

test "align takes turns with a link to the same table" with scenarios {
  (align, link) =
    ("{align_three} -o . --grid 2", "link left.mprf right.mprf -o right.cube --grid 2")
  (first, second) = each((align, link), (link, align))
  with_screens(three_screens, () => check_concurrent(first, second))
}

test "two tables that links would make one file exit with 2" with scenarios {
  (is_there, is_hard) = each((false, false), (true, false), (true, true))
  with_screens(three_screens, () => {
    if is_there { write_file("other/left.cube", unchanging_table) }
    if is_hard {
      file_details.make_hard_link("other/left.cube", "other/right.cube") catch e { panic("{e}") }
    } else {
      make_link("left.cube", "other/between")
      make_link("between", "other/right.cube")
    }

    message = "two tables would be one file: other/left.cube and other/right.cube"
    expect_no_align("{align_three} -o other", 2, [message])
    expect read_file("other/left.cube") == if is_there { some(copy unchanging_table) } else { none }
  })
}

test "align follows a symbolic link inside its folder, as link does" with scenarios {
  before = each("missing", "", unchanging_table, "TITLE")
  with_screens(three_screens, () => {
    make_folder("other/deep")
    if before != "missing" { write_file("other/real", before) }
    make_link("../real", "other/deep/between")
    make_link("deep/between", "other/right.cube")
    result = run_command("{align_three} -o other --grid 2")
    if before == "TITLE" {
      expect result == not_replaced("other/right.cube")
      expect read_file("other/real") == "TITLE" and read_file("other/left.cube") is none
    } else {
      expect result == run_command("{align_three} -o . --grid 2")
      expect read_file("other/real") == read_file("right.cube")
    }
  })
}

test "align names every place that's taken, by a profile, a folder or a bad link" with scenarios {
  target = each(0..3)
  with_screens(three_screens, () => {
    write_file("other/left.cube", read_file_bytes("left.mprf") else [])
    make_folder("other/middle.cube")
    targets: List<Path> = ["../right.csv", "right.cube", "gone/new"]
    make_link(targets[target], "other/right.cube")
    expect_no_align("{align_three} -o other", 1, [
      "other/left.cube: a table can't replace a profile",
      "other/middle.cube: it isn't a regular file",
      "other/right.cube: it's a link that can't be followed inside the folder",
    ])
  })
}

test "a table that's read-only is found before any is saved" with scenarios {
  with_screens(three_screens, () => {
    write_file("other/right.cube", unchanging_table)
    set_mode("other/right.cube", 0o444)
    message = "other/right.cube: it can't be written: access is denied"
    expect_no_align("{align_three} -o other", 1, [message])
  })
}

test "a table in a read-only subfolder is refused before any is saved" with scenarios {
  is_there = each(true, false)
  with_screens(three_screens, () => {
    make_folder("other/deep")
    if is_there { write_file("other/deep/real", unchanging_table) }
    make_link("deep/real", "other/middle.cube")
    set_mode("other/deep", 0o555)
    message = "other/middle.cube: it can't be made or replaced: access is denied"
    expect_no_align("{align_three} -o other --grid 2", 1, [message])
  })
}

test "a folder that can't be written exits with 2, and changes no file" with scenarios {
  with_screens(three_screens, () => {
    make_folder("other/deep")
    make_link("deep/real", "other/left.cube")
    set_mode("other", 0o555)
    expect_no_align("{align_three} -o other --grid 2", 2, ["other: access is denied"])
    expect names_in("other/deep").is_empty()
  })
}

const already_saved = "monlink: already saved, so the tables may not agree: "

// Runs align once for each of its file operations, in a new folder. At that operation, another
// tool's file takes a table's place. `check` gets the folder and the result.
fn take_place_at_each_moment(taken: Str, check: fn(Str, CommandResult)) {
  for operation in 1..=400 {
    out = "out{operation}"
    make_folder("./{out}")
    (result, arrival) = sim.pause_at_file_operation(
      operation,
      1m,
      () => run_command("{align_three} -o {out} --grid 2"),
      _ => write_file("{out}/{taken}", "TITLE"),
    )

    if arrival is none { return }
    check(out, result)
  }

  panic("some operations were left out")
}

test "a refusal after a save ends with the tables that were saved" with scenarios {
  with_screens(three_screens, () => {
    var endings = Set<Text>()
    take_place_at_each_moment("right.cube", (out, result) => {
      if read_file("{out}/middle.cube") is none or result.exit_code == 0 { return }
      expect result.exit_code == 1
      endings.add(result.stderr.replace("{out}/", ""))
    })

    expect endings.keys()
      == ["{not_replaced("right.cube").stderr}{already_saved}left.cube, middle.cube\n"]
  })
}

// Checks that a failed run's last line, and no other, names just these tables, if there are any.
fn expect_named(result: CommandResult, saved: [Text]) {
  lines = result.stderr.lines()
  expect lines.count(line => line.contains("already saved")) == min(saved.size, 1)
  if not saved.is_empty() { expect lines.last() == "{already_saved}{saved.join(", ")}" }
}

const table_names: List<Text> = ["left.cube", "middle.cube", "right.cube"]

test "however the disk fails, align names just the tables that it saved" with scenarios {
  has_old_tables = each(false, true)
  with_screens(three_screens, () => {
    command = "{align_three} -o . --grid 2"
    if has_old_tables { expect run_command("{command} --white 50").exit_code == 0 }
    before = table_names.map(name => read_file(name))
    result = simulate(only: [:error], () => run_command(command))
    var changed = List<Text>()
    for at, name in table_names {
      // If the disk fails again as align looks at a failed save, it says so, and names that table.
      is_in_doubt = result.stderr.contains("{name}: there's no telling whether it was saved\n")
      if read_file(name) != before[at] or is_in_doubt { changed.push(name) }
    }

    if result.exit_code == 0 {
      expect changed == table_names and result.stderr.is_empty()
    } else {
      is_report_lost = result.stderr.starts_with("monlink: the report couldn't be printed: ")
      expect result.exit_code == if is_report_lost { 101 } else { 2 }
      expect_named(result, changed)
    }
  })
}

test "whenever a place is taken, align names just the tables that it saved" with scenarios {
  taken = each(table_names)
  with_screens(three_screens, () => {
    take_place_at_each_moment(taken, (out, result) => {
      if result.exit_code == 0 { return }
      expect result.exit_code == 1 and read_file("{out}/{taken}") == "TITLE"
      expect_named(result, names_in("./{out}").filter(name => name != taken))
    })
  })
}

test "a lifted curve doesn't let too little white through" with scenarios {
  with_screens(three_screens, () => {
    expect run_command("set middle.mprf rcrv 0.001 1") == CommandResult {}
    command = "{align_three} -o other --grid 2 --summary --pale"
    advice = "use at least --pale 5.27,0.00,0.00, or --vivid"
    expect_no_align("{command} 5.26,0,0", 1, ["right.mprf: this screen needs more white; {advice}"])

    (red, clipped, options) = each(("5.27", 0, ""), ("5.26", 2, "--vivid"))
    sections = [left, Section { ..middle, clipped: 4 }, Section { ..right, clipped }]
    expect run_command("{command} {red},0,0 {options}")
      == report_of(80, "red {red}%, green 0.00%, blue 0.00%", sections)
  })
}

test "link prints a line for each clipped color, and then their count" with scenarios {
  with_screens(three_screens, () => {
    expect run_command("link left.mprf right.mprf -o right.cube --grid 2") == CommandResult {
      stdout: """
        color    sent as  out of range, as a share of the channel's full light
        #ff0000  #eb0000  green 4.17% under
        #ff00ff  #eb00eb  green 4.17% under

        Clipped to the second screen's range: 2 of 8 sampled colors.

        """,
    }
  })
}

test "inspect and get show what's left after curves that shared bytes are edited" with scenarios {
  with_screens(three_screens, () => {
    expect run_command("build left.csv -o named --name Left") == CommandResult {}
    expect run_command("set named acme --hex c0ffee") == CommandResult {}
    expect run_command("set named gcrv 0 0.25 1") == CommandResult {}
    expect run_command("remove named rcrv")
      == CommandResult { stderr: "monlink: warning: named can't be linked: tag rcrv is missing\n" }
    expect run_command("inspect named") == CommandResult {
      stdout: """
        tag        offset   size  value
        name            0      4  Left
        gcrv         1067     12  3 samples from 0 to 1
        bcrv            4   1024  256 samples from 0 to 1
        mtrx         1028     36  XYZ 41 21 2 / 36 72 12 / 18 7 95
        acme         1064      3  unknown, kept as it is

        It can't be linked: tag rcrv is missing.

        """,
    }

    expect run_command("get named acme --hex") == CommandResult { stdout: "c0ffee\n" }
  })
}
