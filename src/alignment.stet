// Works out the one screen that several real ones can all match.
import big { Integer }
import ./grid { Grid }
import ./link { Link, Table }
import ./paling { are_least, falls_short, least_shares }
import ./reach { Reach, can_reach, is_below, is_reach, lower, reach_of }
import ./screen { Screen }
import ./shared_screen { Share, SharedScreen, White }

pub type Alignment {
  pub readonly screens: List<Screen>,
  pub readonly is_vivid: Bool,
  pub readonly shared: SharedScreen,
  // There's one for each screen.
  pub readonly reaches: List<Reach>,
}
  claim @screens.size > 0 and @shared.first == @screens[0]
  claim are_right(@shared.shares, @screens, @is_vivid)
  claim @reaches.size == @screens.size
  claim every at, screen in @screens { is_reach(@reaches[at], screen, @shared) }
  claim every screen in @screens { can_reach(screen, @shared, @shared.white.value()) }

// Each list has an item for each screen.
pub type CannotAlign =
  | too_dull(falls_short: List<Bool>)
  | no_luminance
  | too_dim(needed: White, reaches: List<Reach>)

// Returns a line for each screen that's at fault. There's a name for each screen.
pub fn CannotAlign.messages(self, names: [Text]) -> List<Text> {
  var lines = List<Text>()
  for at, name in names {
    match self {
      :too_dull(are_short) => if are_short.get(at) == true {
        lines.push("{name}: this screen can't show the first's colors, even with 100% white added")
      }
      :no_luminance => if at == 0 { lines.push("{name}: white has no positive luminance") }
      :too_dim(needed, reaches) => if reaches.get(at) is some(some(reach))
          and is_below(reach, needed) {
        lines.push("{name}: this screen can reach {reach} cd/m², but needs to reach {needed}")
      }
    }
  }

  lines
}

// With no white, it takes the lowest reach.
pub fn Alignment.new(screens: [Screen], white: White?, is_vivid: Bool) -> Alignment {
  require screens.size > 0

  first = screens[0]
  shares = if is_vivid { [0; 3] } else { find_shares(screens) }
  dimmest = SharedScreen.of(first, shares, white else Integer.from_int(1))
    else fail CannotAlign.no_luminance
  reaches = screens.map(screen => reach_of(screen, dimmest))
  if reaches.any(reach => is_below(reach, dimmest.white)) {
    fail CannotAlign.too_dim(dimmest.white, reaches)
  }

  shared = if white is none { dimmest.with_white(lowest(reaches)) } else { dimmest }
  Alignment { screens, is_vivid, shared, reaches }
}

fn find_shares(screens: [Screen]) -> [Share; 3] {
  require screens.size > 0

  are_short = screens.map(screen => falls_short(screen, screens[0].matrix))
  if are_short.has(true) { fail CannotAlign.too_dull(are_short) }
  least_shares(screens, screens[0].matrix)
}

fn lowest(reaches: [Reach]) -> Integer {
  var found: Reach = none
  for reach in reaches { found = lower(found, reach) }
  found else panic("the first screen needs some light for its own white, so it has a reach")
}

// Returns each screen's table.
pub fn Alignment.tables(self, grid: Grid) -> List<Table> {
  @screens.map(target => Table(Link { source: :shared(@shared), target }, grid))
}

spec fn are_right(shares: [Share; 3], screens: [Screen], is_vivid: Bool) -> Bool {
  if is_vivid { shares == [0, 0, 0] } else { are_least(shares, screens, screens[0].matrix) }
}
