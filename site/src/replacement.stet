// Whether a Replace may still go ahead. Another tab can change My valleys while its question is up.
import ./card { SavedCard }

// How a valley stands in My valleys. It has no name unless it's listed. Its saved card also shows
// if it has come and gone, or gone and come.
pub data Listing { name: Text?, card: SavedCard? }

// The two valleys that a Replace is about: the one that's to go, and the one that's the same as the
// draft.
pub data Listings { former: Listing, twin: Listing }

pub type TooLate = former_has_gone | list_has_changed

// A yes counts only while the two valleys stand as they did when the question was worded.
pub fn why_too_late(asked: Listings, now: Listings) -> TooLate? {
  claim (result is none) == (asked.former.name is not none and now == asked)
  claim (result == :former_has_gone) == (now.former.name is none)

  if now.former.name is none { return :former_has_gone }
  if now != asked { :list_has_changed } else { none }
}
