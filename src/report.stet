// Says which of a table's colors its screen can't show, and what aligned screens share.
import codec
import printf
import ./curve { Curve, full_light }
import ./likeness { candela }
import ./link { Table }
import ./need { Need }
import ./percentages
import ./reach { Reach }
import ./screen { Signal }
import ./shared_screen { Share, SharedScreen }
import ./tags { Channel }

// Passes `print` a line for each clipped entry, under a heading.
pub fn list_clipped(table: Table, print: fn(Str)) {
  if table.clipped.is_empty() { return }
  print("color    sent as  out of range, as a share of the channel's full light")
  for index in table.clipped { print(clipped_line(table, index)) }
  print("")
}

// Passes `print` a line for each entry that's in range but doesn't match, under a heading.
pub fn list_missed(table: Table, print: fn(Str)) {
  if table.missed.is_empty() { return }
  print("color    sent as  in range, but the nearest step is off by this many cd/m²")
  for index in table.missed { print(missed_line(table, index)) }
  print("")
}

pub fn summary(table: Table) -> Text {
  claim result == clipped_count_line(table)

  clipped = table.clipped.size.with_commas()
  sampled = table.entries.size.with_commas()
  "Clipped to {whose(table)} range: {clipped} of {sampled} sampled colors."
}

pub fn missed_summary(table: Table) -> Text {
  claim result == missed_count_line(table)

  missed = table.missed.size.with_commas()
  sampled = table.entries.size.with_commas()
  "In range, but between {whose(table)} steps: {missed} of {sampled} sampled colors."
}

fn whose(table: Table) -> Str {
  match table.link.source {
    :real(_) => "the second screen's"
    :shared(_) => "this screen's"
  }
}

// These two lines take their numbers from the screens and the grid, and not from the table's lists.
spec fn clipped_count_line(table: Table) -> [u8] {
  "Clipped to ".bytes
    + whose(table).bytes
    + " range: ".bytes
    + decimal_with_commas(table.link.out_of_range(table.grid).size)
    + of_all_colors(table)
}

spec fn missed_count_line(table: Table) -> [u8] {
  "In range, but between ".bytes
    + whose(table).bytes
    + " steps: ".bytes
    + decimal_with_commas(table.link.between_steps(table.grid, table.entries).size)
    + of_all_colors(table)
}

spec fn of_all_colors(table: Table) -> [u8] {
  " of ".bytes + decimal_with_commas(table.grid.size()) + " sampled colors.".bytes
}

// What every report ends with.
pub spec fn counts(table: Table) -> [u8] {
  first = clipped_count_line(table) + ['\n']
  if table.missed.is_empty() { first } else { first + missed_count_line(table) + ['\n'] }
}

pub fn clipped_line(table: Table, index: Size) -> Text {
  require index < table.entries.size

  signal = table.grid.signal(index)
  needs = table.link.needs(signal)
  reasons = Channel.all.filter_map(channel => {
    "{channel.name} {try excess(needs[Int(channel)], table.link.target.curves[Int(channel)])}"
  })

  "{hex_color(signal)}  {hex_color(table.entries[index])}  {reasons.join(", ")}"
}

// Says how far a need is outside a channel's range, or returns none if it's inside.
fn excess(needed: Need, curve: Curve) -> Text? {
  light = needed.to_float()
  match needed.fit(curve) {
    :below => "{percent_of_full_light(F64(curve.darkest()) - light)} under"
    :above => "{percent_of_full_light(light - F64(curve.brightest()))} over"
    :within => none
  }
}

fn percent_of_full_light(light: F64) -> Text {
  share = 100.0 * light / F64(full_light)
  if share < 0.01 { "<0.01%" } else { "{share.to_fixed(2)}%" }
}

pub fn missed_line(table: Table, index: Size) -> Text {
  require index < table.entries.size

  signal = table.grid.signal(index)
  shown = table.link.target.color_of(table.entries[index])
  var reasons = List<Text>()
  for axis, name in ["X", "Y", "Z"] {
    error = (table.link.source.error(signal, shown, axis) else continue) / F64(candela)
    reasons.push("{name} {error.abs().to_fixed(2)} {if error < 0.0 { "low" } else { "high" }}")
  }

  "{hex_color(signal)}  {hex_color(table.entries[index])}  {reasons.join(", ")}"
}

fn hex_color(signal: Signal) -> Text {
  "#{codec.hex(signal.map(drive => u8((Int(drive) + 128) / 257)))}"
}

pub fn shared_lines(shared: SharedScreen) -> Text {
  claim result.bytes.ends_with(added_line(shared.shares))

  [red, green, blue] = shared.shares
  added = "red {share_text(red)}, green {share_text(green)}, blue {share_text(blue)}"
  "Shared white: {shared.white} cd/m²\nWhite added: {added}"
}

spec fn added_line(shares: [Share; 3]) -> [u8] {
  "\nWhite added: red ".bytes
    + in_percent(shares[0])
    + ", green ".bytes
    + in_percent(shares[1])
    + ", blue ".bytes
    + in_percent(shares[2])
}

spec fn in_percent(share: Share) -> [u8] {
  decimal(share / 100) + ".".bytes + zero_padded(share % 100, 2) + "%".bytes
}

fn share_text(share: Share) -> Text { "{percentages.show_share(share)}%" }

pub fn reach_line(table_name: Str, reach: Reach) -> Text {
  name = printf.replace_control_chars(table_name)
  highest = reach else return "{name}: this screen sets no limit on white"
  "{name}: this screen can reach {highest} cd/m²"
}
