// Finds the moments when two references exchange their reports.
//
// Objects often hide one another as they cross, so the two halves of an exchange needn't be in the
// same frame. One reference gives up its report and takes another's. It's a swap if the other's
// next match is the report that was given up, and the taker then has the one that it took, so long
// as no third reference has matched either report since the taking.
import ./frame { Frame }
import ./matching { Matching }

// Two reference tracks. The first is the one that appeared first.
pub data Swap { first: Size, second: Size }

data Takeover {
  taker: Size,
  taken: Size,
  given_up: Size,
  // The two reports' handovers in all, from before the frame of the taking.
  total_before: Int,
}

data ReportTrack {
  // The reference that last matched it, even if that has since moved on to another report.
  last_reference: Size? = none,
  // How often it has matched a reference that wasn't its last.
  handovers: Size = 0,
}

pub type SwapFinder {
  // Holds a takeover for each reference that has lost its report, until its next match.
  takeovers: Map<Size, Takeover> = Map(),
  reports: List<ReportTrack> = [],
}

pub fn SwapFinder.new() -> SwapFinder { SwapFinder {} }

// Makes room for this many reported tracks.
pub fn SwapFinder.grow_to(edit self, reports: Size) { @reports.grow_to(reports, ReportTrack {}) }

// Notes a frame's matches, given the pairings from before it.
pub fn SwapFinder.note_matches(edit self, frame: Frame, matching: Matching, pairings: Matching) {
  // This comes first, so that a third reference's match in the frame of the taking counts.
  @note_takeovers(frame, matching, pairings)

  for row, partner in matching.column_of {
    column = partner else continue
    edit track = @reports[frame.reports[column]]
    if track.last_reference != frame.references[row] {
      track.last_reference = frame.references[row]
      track.handovers += 1
    }
  }
}

fn SwapFinder.note_takeovers(edit self, frame: Frame, matching: Matching, pairings: Matching) {
  for row, partner in matching.column_of {
    column = partner else continue
    taker = frame.references[row]
    taken = frame.reports[column]
    given_up = pairings.column_of[taker] else continue
    if pairings.row_of[taken] is some(loser) and loser != taker {
      @takeovers[loser] = Takeover {
        taker,
        taken,
        given_up,
        total_before: @total_handovers(taken, given_up),
      }
    }
  }
}

// Returns the swaps that a frame completes, given the pairings from after it.
pub fn SwapFinder.complete(edit self, frame: Frame, pairings: Matching) -> List<Swap> {
  // If both halves are in this frame, each took from the other, and the swap is found twice.
  var swaps = Set<Swap>()
  for reference in frame.references {
    // A reference that has lost its report stays unpaired until its next match.
    report = pairings.column_of[reference] else continue
    takeover = @takeovers.swap_remove(reference) else continue
    is_exchange =
      report == takeover.given_up and pairings.column_of[takeover.taker] == takeover.taken

    // The exchange itself hands each report over once. Any more went through a third reference.
    if is_exchange and @handovers_since(takeover) == 2 {
      swaps.add(Swap {
        first: min(reference, takeover.taker),
        second: max(reference, takeover.taker),
      })
    }
  }

  swaps.keys()
}

fn SwapFinder.handovers_since(self, takeover: Takeover) -> Int {
  @total_handovers(takeover.taken, takeover.given_up) - takeover.total_before
}

fn SwapFinder.total_handovers(self, report: Size, other: Size) -> Int {
  @reports[report].handovers + @reports[other].handovers
}
