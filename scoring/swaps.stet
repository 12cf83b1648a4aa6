// Finds the moments when two references exchange their reports.
//
// Objects often hide one another as they cross, so the two halves of an exchange needn't be in the
// same frame. One reference gives up its report and takes another's. It's a swap if the other's
// next match is the report that was given up, and the taker then has the one that it took.
import ./frame { Frame }
import ./matching { Matching }

// Two reference tracks. The first is the one that appeared first.
pub data Swap { first: Size, second: Size }

data Takeover { taker: Size, taken: Size, given_up: Size }

// Holds a takeover for each reference that has lost its report, until its next match.
pub type SwapFinder { takeovers: Map<Size, Takeover> = Map() }

pub fn SwapFinder.new() -> SwapFinder { SwapFinder {} }

// Notes the first halves in a frame, given the pairings from before it.
pub fn SwapFinder.note_takeovers(edit self, frame: Frame, matching: Matching, pairings: Matching) {
  for row, partner in matching.column_of {
    column = partner else continue
    taker = frame.references[row]
    taken = frame.reports[column]
    given_up = pairings.column_of[taker] else continue
    if pairings.row_of[taken] is some(loser) and loser != taker {
      @takeovers[loser] = Takeover { taker, taken, given_up }
    }
  }
}

// Returns the swaps that a frame completes, given the pairings from after it.
pub fn SwapFinder.complete(edit self, frame: Frame, pairings: Matching) -> List<Swap> {
  // If both halves are in this frame, each took from the other, and the swap is found twice.
  var swaps = Set<Swap>()
  for reference in frame.references {
    // A reference that has lost its report stays unpaired until its next match.
    report = pairings.column_of[reference] else continue
    takeover = @takeovers.swap_remove(reference) else continue
    if report == takeover.given_up and pairings.column_of[takeover.taker] == takeover.taken {
      swaps.add(Swap {
        first: min(reference, takeover.taker),
        second: max(reference, takeover.taker),
      })
    }
  }

  swaps.keys()
}
