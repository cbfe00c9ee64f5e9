// Writes a table in the .cube format, which video players and color tools load as a 3D LUT.
import ./curve { Drive, full_drive }
import ./link { Table }
import ./screen { Signal }

// Every table begins with this, which is how a later run knows that it may be replaced.
pub const mark = "# Made by monlink."

// Passes the file to `add` a piece at a time, since the largest is hundreds of megabytes.
pub fn write<E>(table: Table, add: fn([u8]) fails E) {
  // The pieces are the heading, and then a line for each entry, in order.
  claim before pass_on(piece, _) { is_piece(table, pass_on.calls.size, piece) }
  claim if succeeds { pass_on.calls.size == 1 + table.grid.size() }

  pass_on(heading(table), add)
  var line = ""
  for entry in table.entries {
    line.clear()
    add_entry(edit line, entry)
    pass_on(line, add)
  }
}

// A claim can't name the calls of a callback, so every piece goes through here.
fn pass_on<E>(piece: [u8], add: fn([u8]) fails E) { add(piece) }

fn heading(table: Table) -> Text {
  claim result == heading_lines(table)

  comment = "{mark} Entries clipped: {table.clipped.size} of {table.entries.size}"
  "{comment}\nLUT_3D_SIZE {table.grid.steps}\n"
}

fn add_entry(edit line: Text, entry: Signal) {
  claim line == old line + entry_line(entry)

  for channel, drive in entry {
    add_fraction(edit line, drive)
    line.push(if channel < 2 { ' ' } else { '\n' })
  }
}

fn add_fraction(edit line: Text, drive: Drive) {
  claim line == old line + fraction(drive)

  millionths = (Int(drive) * 1_000_000 + full_drive / 2) / full_drive
  line.add_int(millionths / 1_000_000)
  line.push('.')
  line.add_padded(millionths % 1_000_000, 6)
}

spec fn is_piece(table: Table, position: Int, piece: [u8]) -> Bool {
  if position == 0 { return piece == heading_lines(table) }
  table.entries.get(position - 1) is some(entry) and piece == entry_line(entry)
}

// This takes its numbers from the screens and the grid, and not from the table's lists.
spec fn heading_lines(table: Table) -> [u8] {
  "# Made by monlink. Entries clipped: ".bytes
    + signed_decimal(table.link.out_of_range(table.grid).size)
    + " of ".bytes
    + signed_decimal(table.grid.size())
    + "\nLUT_3D_SIZE ".bytes
    + signed_decimal(table.grid.steps)
    + ['\n']
}

spec fn entry_line(entry: Signal) -> [u8] {
  fraction(entry[0]) + [' '] + fraction(entry[1]) + [' '] + fraction(entry[2]) + ['\n']
}

// The drive's share of the full drive, to the nearest millionth.
spec fn fraction(drive: Drive) -> [u8] {
  millionths = (2_000_000 * drive + 65_535) / (2 * 65_535)
  signed_decimal(millionths / 1_000_000) + ['.'] + zero_padded(millionths % 1_000_000, 6)
}

test "six decimal places keep every drive exactly" {
  for drive in 0..=full_drive {
    var text = ""
    add_fraction(edit text, Drive(drive))
    expect text.size == 8
    expect text.to_float().map(fraction => (fraction * 65_535.0).round()) == F64(drive)
  }
}
