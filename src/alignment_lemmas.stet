// What's proved about alignments, beyond the claims of their code. The command runs none of it.
// The rules that README.md gives come first, and then the steps that they and the code rest on.
part of alignment

// If a screen's curves start at 0, nothing is clipped on it unless the alignment is vivid.
pub proof fn nothing_is_clipped(aligned: Alignment, at: Size, table: Table) {
  require aligned.choice is not :vivid(_), aligned.is_table_for(at, table)
  require every curve in table.link.target.curves { curve.samples[0] == 0 }
  claim table.clipped.is_empty()

  prove every signal: Signal { table.link.can_show(signal) } by {
    is_never_clipped(table.link, aligned.shared, signal)
  }
}

// Pinned shares are taken just if each is at least the least one, or its primary is never lit.
pub proof fn only_less_than_the_least_is_refused(
  screens: [Screen],
  pinned: [Share; 3],
  least: [Share; 3],
) {
  require screens.size > 0, are_least(least, screens, screens[0].matrix)
  claim ShareChoice.pinned(pinned).gives(pinned, screens) == every channel in 0..3 {
    pinned[channel] >= least[channel] or screens[0].curves[channel].brightest() == 0
  }

  paling.enough_is_at_least_the_least(screens, screens[0], pinned, least)
}

// If the first screen's curves start at 0, pinned shares are only refused if a screen would clip
// the shared red, green or blue.
pub proof fn refused_shares_would_clip(screens: [Screen], shared: SharedScreen, is_vivid: Bool) {
  require screens.first() == some(shared.first)
  require not ShareChoice(is_vivid, shared.shares).gives(shared.shares, screens)
  require every curve in shared.first.curves { curve.samples[0] == 0 }
  claim not is_vivid
  claim any target in screens { clips_a_primary(Link { source: :shared(shared), target }) }

  prove every target in screens {
    if not paling.mixes_lit(target, shared.first, shared.shares) {
      clips_a_primary(Link { source: :shared(shared), target })
    }
  } by {
    paling.a_primary_needs_less_than_none(target, shared)
  }
}

spec fn clips_a_primary(link: Link) -> Bool {
  not (link.can_show([65_535, 0, 0])
    and link.can_show([0, 65_535, 0])
    and link.can_show([0, 0, 65_535]))
}

// Aligning again, with the shares pinned to those that were used, gives the same shared screen.
// This is only here for its claim, which can't make calls that may fail.
pub fn aligns_the_same_again(
  screens: [Screen],
  white: White?,
  is_vivid: Bool,
  pale: [Share; 3]?,
) -> Bool {
  require screens.size > 0
  claim result

  before = Alignment(screens, white, ShareChoice(is_vivid, pale)) catch _ { return true }
  pinned = ShareChoice(is_vivid, before.shared.shares)
  again = Alignment(screens, white, pinned) catch _ { return false }
  proof again.shared.white.equals_by_value(before.shared.white)
  again.shared == before.shared
}

// This is `nothing_is_clipped` for one color.
proof fn is_never_clipped(link: Link, shared: SharedScreen, signal: Signal) {
  require link.source is :shared(from) and from == shared
  require paling.mixes_lit(link.target, shared.first, shared.shares)
  require can_reach(link.target, shared, shared.white)
  require every curve in link.target.curves { curve.samples[0] == 0 }
  claim link.can_show(signal)

  prove every channel in 0..3 {
    is_in_range(link.need(signal, channel), link.target.curves[channel])
  } by {
    paling.white_needs_the_most(link.target, shared, signal, channel)
    prove link.need(signal, channel).denominator == link.need(white_signal, channel).denominator
  }
}

// Each screen's reach says which whites it can show, whatever white that was worked out at.
proof fn reaches_decide(
  other: SharedScreen,
  shared: SharedScreen,
  screens: [Screen],
  reaches: [Reach],
) {
  require other.first == shared.first, other.shares == shared.shares, reaches.size == screens.size
  require every at, screen in screens { is_reach(reaches[at], screen, shared) }
  claim every at, screen in screens {
    is_reach(reaches[at], screen, other)
      and can_reach(screen, other, other.white) == covers(reaches[at], other.white)
  } by {
    // This is the same fact, for one screen.
    reach_decides(reaches[at], screen, shared, other)
  }
}
