// Works out the one screen that several real ones can all match.
part alignment_lemmas

import big { Integer }
import ./grid { Grid }
import ./link { Link, Table }
import ./need { is_in_range }
import ./paling { are_least, least_shares, needs_more_than_all_white, needs_more_than_pinned }
import ./percentages { Percentages }
import ./reach { Reach, can_reach, covers, is_below, is_reach, lower, reach_decides, reach_of }
import ./screen { Screen, Signal }
import ./share_choice { ShareChoice }
import ./shared_screen { Share, SharedScreen, White, white_signal }

pub type Alignment {
  pub readonly screens: List<Screen>,
  pub readonly choice: ShareChoice,
  pub readonly shared: SharedScreen,
  // There's one for each screen.
  pub readonly reaches: List<Reach>,
}
  claim @screens.size > 0 and suits(@shared, @screens, @choice)
  claim @reaches.size == @screens.size
  claim every at, screen in @screens { is_reach(@reaches[at], screen, @shared) }

// With no white, it takes the lowest reach.
pub fn Alignment.new(screens: [Screen], white: White?, choice: ShareChoice) -> Alignment {
  require screens.size > 0
  claim if succeeds { result.screens == screens and result.choice == choice }
  claim if succeeds and white is some(asked) { result.shared.white == asked }
  claim if succeeds and choice is :pinned(given) | :vivid(given) { result.shared.shares == given }

  // It's only refused if no shared screen meets the rules, and none that does is brighter.
  claim every other: SharedScreen {
    if suits(other, screens, choice) and (white is none or white == some(other.white)) {
      succeeds and other.white.value() <= result.shared.white.value()
    }
  }

  first = screens[0]
  shares = choose_shares(screens, choice)
  dimmest = SharedScreen.of(first, shares, white else Integer.from_int(1))
    else fail CannotAlign.no_luminance
  reaches = screens.map(screen => reach_of(screen, dimmest))
  prove every other: SharedScreen {
    if suits(other, screens, choice) {
      every reach in reaches { covers(reach, other.white) }
    }
  } by {
    if suits(other, screens, choice) { reaches_decide(other, dimmest, screens, reaches) }
  }

  if reaches.any(reach => is_below(reach, dimmest.white)) {
    fail CannotAlign.too_dim(dimmest.white, reaches)
  }

  shared = dimmest.with_white(white else lowest(reaches))
  proof reaches_decide(shared, dimmest, screens, reaches)
  Alignment { screens, choice, shared, reaches }
}

fn choose_shares(screens: [Screen], choice: ShareChoice) -> [Share; 3] {
  require screens.size > 0
  claim if succeeds { choice.gives(result, screens) }
  claim every shares: [Share; 3] {
    if choice.gives(shares, screens) { succeeds and result == shares }
  }

  match choice {
    :least => find_least_shares(screens)
    :pinned(shares) => {
      need_more = screens.map(screen => needs_more_than_pinned(screen, screens[0], shares))
      if need_more.has(true) {
        least = Percentages { shares: find_least_shares(screens) }
        fail CannotAlign.too_little_white(need_more, least)
      }

      shares
    }
    :vivid(shares) => shares
  }
}

fn find_least_shares(screens: [Screen]) -> [Share; 3] {
  require screens.size > 0
  claim if succeeds { are_least(result, screens, screens[0].matrix) }
  claim every shares: [Share; 3] {
    if are_least(shares, screens, screens[0].matrix) { succeeds and result == shares }
  } by {
    prove if are_least(shares, screens, screens[0].matrix) {
      every screen in screens { paling.mixes_all(screen, screens[0].matrix, [10_000; 3]) }
    } by {
      paling.least_is_at_most_all(shares, screens, screens[0].matrix)
    }
  }

  are_too_dull = screens.map(screen => needs_more_than_all_white(screen, screens[0].matrix))
  if are_too_dull.has(true) { fail CannotAlign.too_dull(are_too_dull) }
  least_shares(screens, screens[0].matrix)
}

fn lowest(reaches: [Reach]) -> Integer {
  claim reaches.has(some(result)) and every reach in reaches { covers(reach, result) }

  var found: Reach = none
  for at, reach in reaches {
    invariant every done in reaches[..at] {
      if found is some(least) { covers(done, least) } else { done is none }
    }

    found = lower(found, reach)
  }

  found else panic("the first screen needs some light for its own white, so it has a reach")
}

// Returns each screen's table.
pub fn Alignment.tables(self, grid: Grid) -> List<Table> {
  claim result.size == @screens.size
  claim every at, table in result { @is_table_for(at, table) and table.grid == grid }

  @screens.map(target => Table(Link { source: :shared(@shared), target }, grid))
}

// Each list has an item for each screen.
pub type CannotAlign =
  | too_dull(are_too_dull: List<Bool>)
  | too_little_white(need_more: List<Bool>, least: Percentages)
  | no_luminance
  | too_dim(needed: White, reaches: List<Reach>)

// Returns a line for each screen that's at fault. There's a name for each screen.
pub fn CannotAlign.messages(self, names: [Text]) -> List<Text> {
  var lines = List<Text>()
  for at, name in names {
    match self {
      :too_dull(are_too_dull) => if are_too_dull.get(at) == true {
        lines.push("{name}: this screen can't show the first's colors, even with 100% white added")
      }
      :too_little_white(need_more, least) => if need_more.get(at) == true {
        lines.push("{name}: this screen needs more white; use at least --pale {least}, or --vivid")
      }
      :no_luminance => if at == 0 { lines.push("{name}: white has no positive luminance") }
      :too_dim(needed, reaches) => if reaches.get(at) is some(some(reach))
          and is_below(reach, needed) {
        lines.push("{name}: this screen can reach {reach} cd/m², but needs to reach {needed}")
      }
    }
  }

  lines
}

// It's made from the first screen, has the chosen shares of white, and is within every reach.
spec fn suits(shared: SharedScreen, screens: [Screen], choice: ShareChoice) -> Bool {
  screens.first() == some(shared.first)
    and choice.gives(shared.shares, screens)
    and every screen in screens { can_reach(screen, shared, shared.white) }
}

// The table is from the shared screen to the real one at this position.
pub spec fn Alignment.is_table_for(self, at: Int, table: Table) -> Bool {
  table.link.source is :shared(from)
    and from == @shared
    and @screens.get(at) == some(table.link.target)
}
