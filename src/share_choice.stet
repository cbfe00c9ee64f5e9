// The three ways to choose the shares of white that are added to the first screen's primaries.
import ./paling { are_least, mixes_lit }
import ./screen { Screen }
import ./shared_screen { Share }

pub type ShareChoice =
  | least               // the least that are enough for every screen
  | pinned([Share; 3])  // these, which are refused unless they're enough
  | vivid([Share; 3])   // these, even if strong colors are then clipped

// Returns the choice that --vivid and --pale make.
pub fn ShareChoice.new(is_vivid: Bool, pale: [Share; 3]?) -> ShareChoice {
  claim result.is_asked_by(is_vivid, pale)

  if is_vivid { return :vivid(pale else [0; 3]) }
  if pale is some(shares) { :pinned(shares) } else { :least }
}

pub spec fn ShareChoice.is_asked_by(self, is_vivid: Bool, pale: [Share; 3]?) -> Bool {
  match self {
    :least => not is_vivid and pale is none
    :pinned(shares) => not is_vivid and pale == some(shares)
    :vivid(shares) => is_vivid and (pale == some(shares) or (pale is none and shares == [0, 0, 0]))
  }
}

// These are the shares that this choice gives these screens. If there are none, it's refused.
pub spec fn ShareChoice.gives(self, shares: [Share; 3], screens: [Screen]) -> Bool {
  match self {
    :least => are_least(shares, screens, screens[0].matrix)
    :pinned(given) => shares == given
      and every screen in screens { mixes_lit(screen, screens[0], shares) }
    :vivid(given) => shares == given
  }
}
