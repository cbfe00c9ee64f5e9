// What holds across the commands, when a disk fails or two run at once. Each command's own tests
// are beside its module.
import server/scenarios { check_all_or_nothing, check_concurrent, write_file }
import ./machine { align_three, examples, three_screens, with_screens }

table Writer | arguments: Str {
  build      | "build office.csv -o laptop.mprf"
  set        | "set laptop.mprf acme --hex c0ffee"
  remove     | "remove laptop.mprf name"
  link       | "link office.mprf laptop.mprf -o out.cube --grid 2"
}

test "whatever fails, a file is the old one or the new one" (writer: Writer) with scenarios {
  with_screens(examples, () => check_all_or_nothing(writer.arguments))
}

test "two commands at once act as if one ran after the other" (first: Writer, second: Writer)
    with scenarios {
  with_screens(examples, () => check_concurrent(first.arguments, second.arguments))
}

test "a link and a build that make the same file don't both succeed" with scenarios {
  (link, build) = ("link office.mprf laptop.mprf -o new --grid 2", "build office.csv -o new")
  (first, second) = each((link, build), (build, link))
  starts_empty = each(false, true)
  with_screens(examples, () => {
    if starts_empty { write_file("new", "") }

    // A link that meets a build in the middle of its save gives way, and writes nothing.
    check_concurrent(first, second, busy: ["new: it's busy"])
  })
}

test "align takes turns with a link to the same table" with scenarios {
  (align, link) =
    ("{align_three} -o . --grid 2", "link left.mprf right.mprf -o right.cube --grid 2")
  (first, second) = each((align, link), (link, align))
  with_screens(three_screens, () => check_concurrent(first, second))
}
