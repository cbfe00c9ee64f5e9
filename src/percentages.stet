// The shares of white as the user types them, and as the report prints them.
import ./shared_screen { Share }

// Red's, green's and blue's, as in 6,1,2.5.
pub data Percentages { shares: [Share; 3] }

pub Percentages is Shown {
  fn text(self) -> Text {
    [red, green, blue] = @shares
    "{show_share(red)},{show_share(green)},{show_share(blue)}"
  }
}

pub Percentages is FromText {
  misfit = "must be three numbers from 0 to 100, with up to two decimal places, as in 6,1,2.5"

  fn read(text: Str) -> Percentages? {
    [red, green, blue] = text.split(',').list() else return none
    Percentages { shares: [try read_share(red), try read_share(green), try read_share(blue)] }
  }
}

// Gives a share in percent. It has two decimal places, and no percent sign.
pub fn show_share(share: Share) -> Text {
  claim read_share(result) == some(share)

  proof number_reads_back(share % 100, 2)
  "{share / 100}.{(share % 100).zero_pad(2)}"
}

fn read_share(text: Str) -> Share? {
  (before_point, after_point) = text.cut('.')
  whole = try before_point.parse_digits_max(10, 100)
  places = after_point else return Share(100 * whole)
  if places.size > 2 { return none }
  fraction = try places.parse_digits_max(10, 99)
  Share.of(100 * whole + if places.size == 1 { 10 * fraction } else { fraction })
}

expect Percentages.read("6,1,2.5")?.shares == some([600, 100, 250])
expect Percentages.read("100,0.05,10.00")?.shares == some([10_000, 5, 1000])
expect Percentages.read("0,100.0,{"0".repeat(30)}7.50")?.shares == some([0, 10_000, 750])
expect Percentages { shares: [10_000, 5, 250] }.text() == "100.00,0.05,2.50"

test "there are exactly three numbers, with commas between them" {
  text = each("", "6", "6,1", "6,1,2,3", "6,1,2,", ",6,1,2", "6 1 2", "6;1;2")
  expect Percentages.read(text) is none
}

test "a share is from 0 to 100, and is only digits with up to two decimal places" {
  for wrong in [
    "", "101", "100.01", "100.1", "18446744073709551617", "2.555", "2.500", "2.005", "2.", ".5",
    ".", "1.2.3", "1..2", "+1", "-0", "1.+5", "1.-5", " 1", "1 ", "1. 5", "1\n", "1%", "1e1", "1_0",
    "٣",
  ] {
    for text in ["{wrong},0,0", "0,{wrong},0", "0,0,{wrong}"] {
      expect Percentages.read(text) is none
    }
  }
}

test "every share can be typed as it's printed" {
  for share in 0..=10_000 {
    percentages = Percentages { shares: [share, 10_000 - share, share / 7] }
    expect Percentages.read(percentages.text()) == percentages
  }
}
