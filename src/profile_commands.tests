// Runs `build`, and then the commands that show and edit a profile.
import system
import server/scenarios {
  CommandResult, check_concurrent, read_file, read_file_bytes, run_command, write_file,
}
import ./machine { Monitor, examples, refused, three_screens, with_screens }
import ./profile { Profile, Span, Tag }
import ./profile_format

// Red's luminance drops by 0.001 cd/m², which is within a meter's noise.
const dip = "5,0,0,0.108,0.104,0.1\n6,0,0,0.108,0.103,0.1\n"
const dip_fault = "runs backward at sample 7 of 256"

fn write_dip() { write_file("dip.csv", "{Monitor.left.csv()}{dip}") }

fn saved_profile(path: Str) -> Profile {
  profile_format.decode(read_file_bytes(path) else []) catch e { panic("{e}") }
}

const foreign = Signature { code: 0x00ff1b0a }

// Adds a tag as another tool might, whose bytes straddle the laptop's name and its red curve.
fn add_foreign_tag() {
  before = saved_profile("laptop.mprf")
  tag = Tag { signature: foreign, span: Span { offset: 3, size: 5 } }
  after = Profile.from_parts(before.tags + [tag], before.data) catch e { panic("{e}") }
  write_file("laptop.mprf", profile_format.encode(after))
}

test "building over a profile replaces what's measured, and keeps the rest" with scenarios {
  with_screens(examples, () => {
    add_foreign_tag()
    expect run_command("build office.csv -o laptop.mprf") == CommandResult {}
    rebuilt = saved_profile("laptop.mprf")
    fresh = saved_profile("office.mprf")
    for tag in fresh.tags {
      expect rebuilt.get(tag.signature) == fresh.get(tag.signature)
    }

    expect rebuilt.get(tags.name) == some("Laptop".bytes)
    expect rebuilt.get(foreign) == some("top\0\0".bytes)
  })
}

test "build won't write over a file that isn't a profile" with scenarios {
  with_screens(examples, () => {
    expect run_command("build laptop.csv -o laptop.csv")
      == refused("laptop.csv: it isn't a profile")
    expect read_file("laptop.csv") == Monitor.laptop.csv()
  })
}

test "build tells of ignored patches and backward readings" with scenarios {
  with_screens(examples, () => {
    write_file("noisy.csv", concat([Monitor.laptop.csv(), "9,9,9,1,1,1\n0,129,0,1,1,1\n"]))
    expect run_command("build noisy.csv -o noisy") == CommandResult {
      stderr: """
        monlink: warning: noisy can't be linked: curve gcrv runs backward at sample 130 of 256
        monlink: note: ignored 1 patch of mixed color

        """,
    }
  })
}

test "readings that run backward in any channel end in a blocked link" with scenarios {
  (row, fault) = each(
    ("1,0,0,1,0.119,1", "rcrv runs backward at sample 2"),
    ("0,129,0,1,18.010,1", "gcrv runs backward at sample 130"),
    ("0,0,254,1,15.811,1", "bcrv runs backward at sample 256"),
  )
  with_screens(examples, () => {
    write_file("noisy.csv", concat([Monitor.laptop.csv(), row]))
    expect run_command("build noisy.csv -o noisy").exit_code == 0
    expect run_command("link office.mprf noisy -o out.cube")
      == refused("noisy can't be linked: curve {fault} of 256")
    expect read_file("out.cube") is none
  })
}

test "a dip doesn't cost a profile that can be linked" with scenarios {
  options = each("", "--name Noisy")
  with_screens([:left], () => {
    write_dip()
    before = read_file_bytes("left.mprf")
    expect run_command("build dip.csv -o left.mprf {options}") == CommandResult {
      exit_code: 1,
      stderr: """
        monlink: left.mprf: the new profile couldn't be linked: curve rcrv {dip_fault}
        monlink: left.mprf: the old profile was kept

        """,
    }

    expect read_file_bytes("left.mprf") == before
  })
}

test "a build that's refused gives each fault of the new profile" with scenarios {
  with_screens([:left], () => {
    // Blue reads just as red does, and is brighter at 254 than at 255.
    twins = Monitor.left.csv().replace("18.1,7.1,95.1", "41.1,21.1,2.1")
    write_file("bad.csv", "{twins}{dip}0,0,254,42,22,2\n")
    expect run_command("build bad.csv -o left.mprf").stderr == """
      monlink: left.mprf: the new profile couldn't be linked: curve rcrv {dip_fault}
      monlink: left.mprf: the new profile couldn't be linked: curve bcrv runs backward at sample 256 of 256
      monlink: left.mprf: the new profile couldn't be linked: matrix mtrx can't be inverted
      monlink: left.mprf: the old profile was kept

      """
  })
}

test "a dip doesn't replace a good profile that's built at the same time" with scenarios {
  (noisy, good) = ("build dip.csv -o new", "build left.csv -o new")
  (first, second) = each((noisy, good), (good, noisy))
  with_screens([:left], () => {
    write_dip()
    check_concurrent(first, second)
  })
}

test "a dip is saved in a new file, an empty one, or a profile that's blocked" with scenarios {
  out = each("new.mprf", "empty.mprf", "left.mprf")
  with_screens([:left], () => {
    write_dip()
    write_file("empty.mprf", "")
    expect run_command("remove left.mprf mtrx").exit_code == 0
    expect run_command("build dip.csv -o {out}") == CommandResult {
      stderr: "monlink: warning: {out} can't be linked: curve rcrv {dip_fault}\n",
    }

    expect run_command("get {out} rcrv").stdout.contains(" 0.00019048 0.00014286 ")
  })
}

fn white_warning(white: Str, channels: Str) -> Text {
  "monlink: warning: white is {white} cd/m² above black, but the channels add up to {channels}\n"
}

test "a white that's boosted or dimmed is saved as before, with a warning" with scenarios {
  (rows, white, ignored) = each(
    ("255,255,255,190.1,200.1,218.1\n", "200.00", "1 patch"),
    ("255,255,255,91,95.5,104\n255,255,255,90,94.5,103\n", "94.90", "2 patches"),
  )
  with_screens([:left], () => {
    write_file("white.csv", "{Monitor.left.csv()}{rows}")
    note = "monlink: note: ignored {ignored} of mixed color\n"
    expect run_command("build white.csv -o white.mprf")
      == CommandResult { stderr: "{white_warning(white, "100.00")}{note}" }
    expect read_file_bytes("white.mprf") == read_file_bytes("left.mprf")
  })
}

test "a build warns of white only if it saves, even a profile that's blocked" with scenarios {
  with_screens([:left], () => {
    write_dip()
    write_file("both.csv", "{Monitor.left.csv()}{dip}255,255,255,0,-1000000,0\n")
    warning = white_warning("-1000000.10", "100.00")
    expect run_command("build both.csv -o left.mprf") == run_command("build dip.csv -o left.mprf")
    saved = run_command("build both.csv -o new.mprf")
    expect saved.exit_code == 0
      and saved.stderr.contains(dip_fault)
      and saved.stderr.contains(warning)
  })
}

// Two readings of a color, whose luminances have this mean, in thousandths of a cd/m².
fn two_rows(color: Str, x_and_z: (Int, Int), mean: Int, error: i8) -> Text {
  [mean + error, mean - error].map(y => "{color},{x_and_z.0},{y}e-3,{x_and_z.1}\n").join("")
}

// Thousandths as a warning gives them, with a half rounded away from 0.
fn two_places(thousandths: Int) -> Text {
  hundredths = (thousandths.abs() + 5) / 10
  sign = if thousandths < 0 and hundredths > 0 { "-" } else { "" }
  "{sign}{hundredths / 100}.{(hundredths % 100).zero_pad(2)}"
}

test "a build warns if, and only if, white is more than 5% off" (
  black: i16,
  rises: [u16; 3],
  errors: [i8; 5],
  any_excess: i16,
) with scenarios {
  // Each channel's light is a multiple of 20, so that white can be exactly 5% off.
  lights = rises.map(rise => 20 * (Int(rise) + 1))
  sum = lights.sum()
  edge = sum / 20
  white = sum + each(edge, edge + 1, -edge, -edge - 1, Int(any_excess))
  rows = [
    "red,green,blue,X,Y,Z\n",
    two_rows("255,255,255", (1, 1), black + white, errors[0]),
    two_rows("0,0,0", (0, 0), black, errors[1]),
    two_rows("255,0,0", (41, 0), black + lights[0], errors[2]),
    two_rows("0,255,0", (0, 0), black + lights[1], errors[3]),
    two_rows("0,0,255", (0, 95), black + lights[2], errors[4]),
    "255,255,254,9,9,9\n255,0,255,9,9,9\n128,128,128,9,9,9\n",
  ]
  is_off = 100 * white > 105 * sum or 100 * white < 95 * sum
  warning = if is_off { white_warning(two_places(white), two_places(sum)) } else { "" }
  with_screens([:left], () => {
    write_file("white.csv", rows.join(""))
    expect run_command("build white.csv -o left.mprf")
      == CommandResult { stderr: "{warning}monlink: note: ignored 5 patches of mixed color\n" }
  })
}

test "bad or missing measurements make no profile" with scenarios {
  with_screens(examples, () => {
    write_file("bad.csv", "red,green,blue,X,Y,Z\n0,0,0,1,NaN,1\n")
    expect run_command("build bad.csv -o new")
      == refused("bad.csv: Y: must be a number from -1,000,000 to 1,000,000, on line 2")
    expect run_command("build gone.csv -o new")
      == CommandResult { exit_code: 2, stderr: "monlink: gone.csv: no such file or folder\n" }
    expect read_file_bytes("new") is none
  })
}

const dittos = """
  red,green,blue,X,Y,Z,note
  0,0,0,0.1,0.1,0.1,warm
  64,0,0,2.15,1.15,0.2,"
  128,0,0,10.35,5.35,0.6,
  192,0,0,22.65,11.65,1.2,"
  255,0,0,41.1,21.1,2.1,
  0,255,0,36.1,72.1,12.1,
  0,0,255,18.1,7.1,95.1,

  """

test "ditto marks that would hide readings are refused, and nothing is saved" with scenarios {
  out = each("new.mprf", "left.mprf")
  with_screens([:left], () => {
    write_file("ditto.csv", dittos)
    before = read_file_bytes(out)
    reason = "a cell can't hold a line break, but the quote on line 3 isn't closed there"
    expect run_command("build ditto.csv -o {out}") == refused("ditto.csv: {reason}")
    expect read_file_bytes(out) == before
  })
}

test "quoted cells on one line are read" with scenarios {
  with_screens([:left], () => {
    rows = [
      "red,green,blue,X,Y,Z,note",
      `0,0,0,0.1,0.1,0.1,"warm, 27"" screen"`,
      `255,0,0,41.1,21.1,2.1,""""`,
      `0,255,0,36.1,72.1,12.1,""""`,
      "0,0,255,18.1,7.1,95.1,",
    ]
    write_file("quoted.csv", rows.map(row => "{row}\r\n").join(""))
    expect run_command("build quoted.csv -o quoted.mprf") == CommandResult {}
    expect read_file_bytes("quoted.mprf") == read_file_bytes("left.mprf")
  })
}

test "inspect lists a profile, and refuses a damaged one" with scenarios {
  with_screens(examples, () => {
    add_foreign_tag()
    listing = run_command("inspect laptop.mprf").stdout.lines()
    expect listing[1] == "name            0      6  Laptop (shares bytes with 0x00ff1b0a)"
    expect listing.last() == "It can be linked."

    write_file("half", (read_file_bytes("laptop.mprf") else [])[..1000])
    expect run_command("inspect half") == refused("half: the profile is cut short")
  })
}

test "editing a curve leaves the others that shared its block" with scenarios {
  with_screens(examples, () => {
    for tag in ["rcrv", "gcrv", "bcrv"] {
      expect run_command("set laptop.mprf {tag} 0 0.25 1") == CommandResult {}
    }

    directory = saved_profile("laptop.mprf").tags
    expect directory[1].span == directory[2].span == directory[3].span
    expect run_command("set laptop.mprf gcrv 0 0.75 1") == CommandResult {}
    expect run_command("get laptop.mprf gcrv") == CommandResult { stdout: "0 0.75 1\n" }
    expect run_command("remove laptop.mprf rcrv") == CommandResult {
      stderr: "monlink: warning: laptop.mprf can't be linked: tag rcrv is missing\n",
    }

    expect run_command("get laptop.mprf bcrv") == CommandResult { stdout: "0 0.25 1\n" }
  })
}

test "inspect and get show what's left after curves that shared bytes are edited" with scenarios {
  with_screens(three_screens, () => {
    expect run_command("build left.csv -o named --name Left") == CommandResult {}
    expect run_command("set named acme --hex c0ffee") == CommandResult {}
    expect run_command("set named gcrv 0 0.25 1") == CommandResult {}
    expect run_command("remove named rcrv")
      == CommandResult { stderr: "monlink: warning: named can't be linked: tag rcrv is missing\n" }
    expect run_command("inspect named") == CommandResult {
      stdout: """
        tag        offset   size  value
        name            0      4  Left
        gcrv         1067     12  3 samples from 0 to 1
        bcrv            4   1024  256 samples from 0 to 1
        mtrx         1028     36  XYZ 41 21 2 / 36 72 12 / 18 7 95
        acme         1064      3  unknown, kept as it is

        It can't be linked: tag rcrv is missing.

        """,
    }

    expect run_command("get named acme --hex") == CommandResult { stdout: "c0ffee\n" }
  })
}

test "an unknown tag outlives the tags that it overlapped" with scenarios {
  with_screens(examples, () => {
    add_foreign_tag()
    expect run_command("set laptop.mprf name Left screen") == CommandResult {}
    expect run_command("remove laptop.mprf rcrv").exit_code == 0
    expect run_command("get laptop.mprf name").stdout == "Left screen\n"
    expect run_command("get laptop.mprf 0x00ff1b0a --hex").stdout == "746f700000\n"
  })
}

test "a refused edit changes nothing" with scenarios {
  with_screens(examples, () => {
    before = read_file_bytes("laptop.mprf")
    expect run_command("set laptop.mprf mtrx 1 -2 3") == refused("tag mtrx needs 9 numbers")
    expect run_command("set laptop.mprf rcvr 00 01")
      == refused("tag rcvr is unknown, so it needs --hex")
    expect run_command("remove laptop.mprf gone") == refused("laptop.mprf: it has no tag gone")
    expect run_command("get laptop.mprf gone") == refused("laptop.mprf: it has no tag gone")
    expect run_command("set laptop.mprf toolong 1").exit_code == 2
    expect read_file_bytes("laptop.mprf") == before
    expect run_command("set typo name x").exit_code == 2
    expect run_command("remove typo name").exit_code == 2
    expect read_file_bytes("typo") is none
  })
}

// How the program is handed an argument, whose bytes needn't be UTF-8.
fn typed(pieces: [[u8]]) -> Text { system.decode_file_name(concat(pieces)) }

test "a name that isn't UTF-8 is refused" with scenarios {
  command = each("set laptop.mprf name", "build office.csv -o laptop.mprf --name")
  with_screens(examples, () => {
    before = read_file_bytes("laptop.mprf")
    expect run_command("{command} {typed(["B", [0xfc], "ro"])}")
      == refused("tag name needs UTF-8 text")
    expect read_file_bytes("laptop.mprf") == before
  })
}

test "a name is saved as it was typed" with scenarios {
  command = each("set laptop.mprf name", "build office.csv -o laptop.mprf --name")

  // The second is a character that also stands for a stray byte in an argument.
  name = each("Büro", "\u{10fefc}")
  with_screens(examples, () => {
    expect run_command("{command} {typed([name])}") == CommandResult {}
    expect saved_profile("laptop.mprf").get(tags.name) == some(name.bytes)
  })
}

test "a signature is the four bytes that were typed" with scenarios {
  with_screens(examples, () => {
    expect run_command("set laptop.mprf {typed(["caf", [0xe9]])} --hex 01") == CommandResult {}
    expect run_command("get laptop.mprf 0x636166e9 --hex") == CommandResult { stdout: "01\n" }
    expect run_command("set laptop.mprf {typed([[0xe9]])} --hex 01").exit_code == 2
  })
}
