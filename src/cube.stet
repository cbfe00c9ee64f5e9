// Writes a table in the .cube format, which video players and color tools load as a 3D LUT.
import ./curve { Drive, full_drive }
import ./link { Table }

// Passes the file to `add` a piece at a time, since the largest is hundreds of megabytes.
pub fn write<E>(table: Table, add: fn([u8]) fails E) {
  add("# Made by monlink. Entries clipped: {table.clipped.size} of {table.entries.size}\n")
  add("LUT_3D_SIZE {table.grid.steps}\n")
  var line = ""
  for entry in table.entries {
    line.clear()
    for channel, drive in entry {
      add_fraction(edit line, drive)
      line.push(if channel < 2 { ' ' } else { '\n' })
    }

    add(line)
  }
}

fn add_fraction(edit line: Text, drive: Drive) {
  millionths = (Int(drive) * 1_000_000 + full_drive / 2) / full_drive
  line.add_int(millionths / 1_000_000)
  line.push('.')
  line.add_padded(millionths % 1_000_000, 6)
}

test "six decimal places keep every drive exactly" {
  for drive in 0..=full_drive {
    var text = ""
    add_fraction(edit text, Drive(drive))
    expect text.size == 8
    expect text.to_float().map(fraction => (fraction * 65_535.0).round()) == F64(drive)
  }
}
