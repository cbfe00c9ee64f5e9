// Works out the one screen that several real ones can all match.
import big { Integer }
import ./grid { Grid }
import ./link { Link, Table }
import ./need { is_in_range }
import ./paling { are_least, least_shares, needs_more_than_all_white, needs_more_than_pinned }
import ./percentages { Percentages }
import ./reach { Reach, can_reach, covers, is_below, is_reach, lower, reach_decides, reach_of }
import ./screen { Screen, Signal }
import ./share_choice { ShareChoice }
import ./shared_screen { Share, SharedScreen, White, white_signal }

pub type Alignment {
  pub readonly screens: List<Screen>,
  pub readonly choice: ShareChoice,
  pub readonly shared: SharedScreen,
  // There's one for each screen.
  pub readonly reaches: List<Reach>,
}
  claim @screens.size > 0 and suits(@shared, @screens, @choice)
  claim @reaches.size == @screens.size
  claim every at, screen in @screens { is_reach(@reaches[at], screen, @shared) }

// Each list has an item for each screen.
pub type CannotAlign =
  | too_dull(are_too_dull: List<Bool>)
  | too_little_white(need_more: List<Bool>, least: Percentages)
  | no_luminance
  | too_dim(needed: White, reaches: List<Reach>)

// Returns a line for each screen that's at fault. There's a name for each screen.
pub fn CannotAlign.messages(self, names: [Text]) -> List<Text> {
  var lines = List<Text>()
  for at, name in names {
    match self {
      :too_dull(are_too_dull) => if are_too_dull.get(at) == true {
        lines.push("{name}: this screen can't show the first's colors, even with 100% white added")
      }
      :too_little_white(need_more, least) => if need_more.get(at) == true {
        lines.push("{name}: this screen needs more white; use at least --pale {least}, or --vivid")
      }
      :no_luminance => if at == 0 { lines.push("{name}: white has no positive luminance") }
      :too_dim(needed, reaches) => if reaches.get(at) is some(some(reach))
          and is_below(reach, needed) {
        lines.push("{name}: this screen can reach {reach} cd/m², but needs to reach {needed}")
      }
    }
  }

  lines
}

// With no white, it takes the lowest reach.
pub fn Alignment.new(screens: [Screen], white: White?, choice: ShareChoice) -> Alignment {
  require screens.size > 0
  claim if succeeds { result.screens == screens and result.choice == choice }
  claim if succeeds and white is some(asked) { result.shared.white == asked }
  claim if succeeds and choice is :pinned(given) | :vivid(given) { result.shared.shares == given }

  // It's only refused if no shared screen meets the rules, and none that does is brighter.
  claim every other: SharedScreen {
    if suits(other, screens, choice) and (white is none or white == some(other.white)) {
      succeeds and other.white.value() <= result.shared.white.value()
    }
  }

  first = screens[0]
  shares = choose_shares(screens, choice)
  dimmest = SharedScreen.of(first, shares, white else Integer.from_int(1))
    else fail CannotAlign.no_luminance
  reaches = screens.map(screen => reach_of(screen, dimmest))
  prove every other: SharedScreen {
    if suits(other, screens, choice) {
      every reach in reaches { covers(reach, other.white) }
    }
  } by {
    if suits(other, screens, choice) { reaches_decide(other, dimmest, screens, reaches) }
  }

  if reaches.any(reach => is_below(reach, dimmest.white)) {
    fail CannotAlign.too_dim(dimmest.white, reaches)
  }

  shared = dimmest.with_white(white else lowest(reaches))
  proof reaches_decide(shared, dimmest, screens, reaches)
  Alignment { screens, choice, shared, reaches }
}

fn choose_shares(screens: [Screen], choice: ShareChoice) -> [Share; 3] {
  require screens.size > 0
  claim if succeeds { choice.gives(result, screens) }
  claim every shares: [Share; 3] {
    if choice.gives(shares, screens) { succeeds and result == shares }
  }

  match choice {
    :least => find_least_shares(screens)
    :pinned(shares) => {
      need_more = screens.map(screen => needs_more_than_pinned(screen, screens[0], shares))
      if need_more.has(true) {
        fail CannotAlign.too_little_white(need_more, Percentages {
          shares: find_least_shares(screens),
        })
      }

      shares
    }
    :vivid(shares) => shares
  }
}

fn find_least_shares(screens: [Screen]) -> [Share; 3] {
  require screens.size > 0
  claim if succeeds { are_least(result, screens, screens[0].matrix) }
  claim every shares: [Share; 3] {
    if are_least(shares, screens, screens[0].matrix) { succeeds and result == shares }
  } by {
    prove if are_least(shares, screens, screens[0].matrix) {
      every screen in screens { paling.mixes_all(screen, screens[0].matrix, [10_000; 3]) }
    } by {
      paling.least_is_at_most_all(shares, screens, screens[0].matrix)
    }
  }

  are_too_dull = screens.map(screen => needs_more_than_all_white(screen, screens[0].matrix))
  if are_too_dull.has(true) { fail CannotAlign.too_dull(are_too_dull) }
  least_shares(screens, screens[0].matrix)
}

fn lowest(reaches: [Reach]) -> Integer {
  claim reaches.has(some(result)) and every reach in reaches { covers(reach, result) }

  var found: Reach = none
  for at, reach in reaches {
    invariant every done in reaches[..at] {
      if found is some(least) { covers(done, least) } else { done is none }
    }

    found = lower(found, reach)
  }

  found else panic("the first screen needs some light for its own white, so it has a reach")
}

// Returns each screen's table.
pub fn Alignment.tables(self, grid: Grid) -> List<Table> {
  claim result.size == @screens.size
  claim every at, table in result { @is_table_for(at, table) and table.grid == grid }

  @screens.map(target => Table(Link { source: :shared(@shared), target }, grid))
}

// The table is from the shared screen to the real one at this position.
pub spec fn Alignment.is_table_for(self, at: Int, table: Table) -> Bool {
  table.link.source is :shared(from)
    and from == @shared
    and @screens.get(at) == some(table.link.target)
}

// It's made from the first screen, has the chosen shares of white, and is within every reach.
spec fn suits(shared: SharedScreen, screens: [Screen], choice: ShareChoice) -> Bool {
  screens.first() == some(shared.first)
    and choice.gives(shared.shares, screens)
    and every screen in screens { can_reach(screen, shared, shared.white) }
}

proof fn reaches_decide(
  other: SharedScreen,
  shared: SharedScreen,
  screens: [Screen],
  reaches: [Reach],
) {
  require other.first == shared.first, other.shares == shared.shares, reaches.size == screens.size
  require every at, screen in screens { is_reach(reaches[at], screen, shared) }
  claim every at, screen in screens {
    is_reach(reaches[at], screen, other)
      and can_reach(screen, other, other.white) == covers(reaches[at], other.white)
  } by {
    // This is the same fact, for one screen.
    reach_decides(reaches[at], screen, shared, other)
  }
}

// If a screen's curves start at 0, nothing is clipped on it unless the alignment is vivid.
pub proof fn nothing_is_clipped(aligned: Alignment, at: Size, table: Table) {
  require aligned.choice is not :vivid(_), aligned.is_table_for(at, table)
  require every curve in table.link.target.curves { curve.samples[0] == 0 }
  claim table.clipped.is_empty()

  prove every signal: Signal { table.link.can_show(signal) } by {
    is_never_clipped(table.link, aligned.shared, signal)
  }
}

proof fn is_never_clipped(link: Link, shared: SharedScreen, signal: Signal) {
  require link.source is :shared(from) and from == shared
  require paling.mixes_lit(link.target, shared.first, shared.shares)
  require can_reach(link.target, shared, shared.white)
  require every curve in link.target.curves { curve.samples[0] == 0 }
  claim link.can_show(signal)

  prove every channel in 0..3 {
    is_in_range(link.need(signal, channel), link.target.curves[channel])
  } by {
    paling.white_needs_the_most(link.target, shared, signal, channel)
    prove link.need(signal, channel).denominator == link.need(white_signal, channel).denominator
  }
}

// Pinned shares are taken just if each is at least the least one, or its primary is never lit.
pub proof fn only_less_than_the_least_is_refused(
  screens: [Screen],
  pinned: [Share; 3],
  least: [Share; 3],
) {
  require screens.size > 0, are_least(least, screens, screens[0].matrix)
  claim ShareChoice.pinned(pinned).gives(pinned, screens) == every channel in 0..3 {
    pinned[channel] >= least[channel] or screens[0].curves[channel].brightest() == 0
  }

  paling.enough_is_at_least_the_least(screens, screens[0], pinned, least)
}

// If the first screen's curves start at 0, pinned shares are only refused if a screen would clip
// the shared red, green or blue.
pub proof fn refused_shares_would_clip(screens: [Screen], shared: SharedScreen, is_vivid: Bool) {
  require screens.first() == some(shared.first)
  require not ShareChoice(is_vivid, shared.shares).gives(shared.shares, screens)
  require every curve in shared.first.curves { curve.samples[0] == 0 }
  claim not is_vivid
  claim any target in screens { clips_a_primary(Link { source: :shared(shared), target }) }

  prove every target in screens {
    if not paling.mixes_lit(target, shared.first, shared.shares) {
      clips_a_primary(Link { source: :shared(shared), target })
    }
  } by {
    paling.a_primary_needs_less_than_none(target, shared)
  }
}

spec fn clips_a_primary(link: Link) -> Bool {
  not (link.can_show([65_535, 0, 0])
    and link.can_show([0, 65_535, 0])
    and link.can_show([0, 0, 65_535]))
}

// Aligning again, with the shares pinned to those that were used, gives the same shared screen.
// This is only here for its claim, which can't make calls that may fail.
pub fn aligns_the_same_again(
  screens: [Screen],
  white: White?,
  is_vivid: Bool,
  pale: [Share; 3]?,
) -> Bool {
  require screens.size > 0
  claim result

  before = Alignment(screens, white, ShareChoice(is_vivid, pale)) catch _ { return true }
  pinned = ShareChoice(is_vivid, before.shared.shares)
  again = Alignment(screens, white, pinned) catch _ { return false }
  proof again.shared.white.equals_by_value(before.shared.white)
  again.shared == before.shared
}
