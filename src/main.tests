// These tests run the real main on a simulated machine.
import server/scenarios {
  CommandResult, check_all_or_nothing, read_file, read_file_bytes, run_command, write_file,
}
import ./profile { Profile, Span, Tag }
import ./profile_format
import ./signature { Signature }

const laptop: [u8] = embed "../examples/laptop.csv"
const office: [u8] = embed "../examples/office.csv"

// Runs a test on a machine that has two screens' measurements and profiles.
fn with_tool(scene: fn()) {
  scenarios.run(main, autostart: false, () => {
    write_file("laptop.csv", laptop)
    write_file("office.csv", office)
    expect run_command("build laptop.csv -o laptop --name Laptop") == CommandResult {}
    expect run_command("build office.csv -o office") == CommandResult {}
    scene()
  })
}

fn refused(message: Str) -> CommandResult {
  CommandResult { exit_code: 1, stderr: "monlink: {message}\n" }
}

fn saved_profile(path: Str) -> Profile {
  profile_format.decode(read_file_bytes(path) else []) catch e { panic("{e}") }
}

const foreign = Signature { code: 0x00ff1b0a }

// Adds a tag as another tool might, whose bytes straddle the laptop's name and its red curve.
fn add_foreign_tag() {
  before = saved_profile("laptop")
  tag = Tag { signature: foreign, span: Span { offset: 3, size: 5 } }
  after = Profile.from_parts(before.tags + [tag], before.data) catch e { panic("{e}") }
  write_file("laptop", profile_format.encode(after))
}

test "building over a profile replaces what's measured, and keeps the rest" with scenarios {
  with_tool(() => {
    add_foreign_tag()
    expect run_command("build office.csv -o laptop") == CommandResult {}
    rebuilt = saved_profile("laptop")
    fresh = saved_profile("office")
    for tag in fresh.tags {
      expect rebuilt.get(tag.signature) == fresh.get(tag.signature)
    }

    expect rebuilt.get(tags.name) == some("Laptop".bytes)
    expect rebuilt.get(foreign) == some("top\0\0".bytes)
  })
}

test "build won't write over a file that isn't a profile" with scenarios {
  with_tool(() => {
    expect run_command("build laptop.csv -o laptop.csv")
      == refused("laptop.csv: it isn't a profile")
    expect read_file_bytes("laptop.csv") == some(copy laptop)
  })
}

test "build tells of ignored patches and backward readings" with scenarios {
  with_tool(() => {
    write_file("noisy.csv", concat([laptop, "9,9,9,1,1,1\n0,129,0,1,1,1\n"]))
    expect run_command("build noisy.csv -o noisy") == CommandResult {
      stderr: """
        monlink: warning: noisy can't be linked: curve gcrv runs backward at sample 130 of 256
        monlink: note: ignored 1 patch of mixed color

        """,
    }
  })
}

test "bad or missing measurements make no profile" with scenarios {
  with_tool(() => {
    write_file("bad.csv", "red,green,blue,X,Y,Z\n0,0,0,1,NaN,1\n")
    expect run_command("build bad.csv -o new")
      == refused("bad.csv: Y: must be a finite number, on line 2")
    expect run_command("build gone.csv -o new")
      == CommandResult { exit_code: 2, stderr: "monlink: gone.csv: no such file or folder\n" }
    expect read_file_bytes("new") is none
  })
}

test "whatever fails, a profile is the old one or the new one" with scenarios {
  with_tool(() => check_all_or_nothing("build office.csv -o laptop"))
}
