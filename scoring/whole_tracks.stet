// Pairs whole reference tracks with whole reported tracks, as in the IDF1 measure of Ristani and
// others. Two tracks share each frame in which they're within the limit, whether or not they were
// matched in it.
import ./assignment
import ./frame { Frame }
import ./matching { Matching }
import ./problem { Option }
import ./scores { ratio }

// Tracks that have met no more reports than this are cheap to move, and are paired in the order
// that they appeared.
const few_reports = 32

pub data TrackPair<ReferenceId, ReportId> {
  reference: ReferenceId,
  report: ReportId,
  shared_frames: Size,
}

pub data TrackPairing<ReferenceId, ReportId> {
  // In the order that the references first appeared. Tracks that share no frame are never paired.
  pairs: List<TrackPair<ReferenceId, ReportId>>,
  // The numbers of objects in all the frames, as in Scores.
  references: Size,
  reports: Size,
}

// IDTP: how often a reference was within the limit of the report that it's paired with.
pub fn TrackPairing.shared_frames(self) -> Int { @pairs.sum(pair => Int(pair.shared_frames)) }

// IDP: the share of the reports that had the right identity.
pub fn TrackPairing.precision(self) -> F64? { ratio(F64(@shared_frames()), @reports) }

// IDR: the share of the references that were given the right identity.
pub fn TrackPairing.recall(self) -> F64? { ratio(F64(@shared_frames()), @references) }

// IDF1: the harmonic mean of those two.
pub fn TrackPairing.f1(self) -> F64? { ratio(2.0 * F64(@shared_frames()), @references + @reports) }

// For each reference track, the number of frames that it shares with each reported track.
pub type Overlaps { shared: List<Map<Size, Int>> = [] }

pub fn Overlaps.new() -> Overlaps { Overlaps {} }

// Makes room for this many reference tracks.
pub fn Overlaps.grow_to(edit self, references: Size) { @shared.grow_to(references, Map()) }

pub fn Overlaps.record(edit self, frame: Frame) {
  for row, nearby in frame.options {
    edit counts = @shared[frame.references[row]]
    for option in nearby { counts.increment(frame.reports[option.column]) }
  }
}

// The pairs that share the most frames in all, with track numbers for ids.
pub fn Overlaps.best_pairs(self, reports: Size) -> List<TrackPair<Size, Size>> {
  claim is_one_to_one(result)

  matching = @best_matching(reports)

  var pairs = List<TrackPair<Size, Size>>()
  for row, partner in matching.column_of {
    invariant every pair in pairs {
      pair.reference < row and matching.has_pair(pair.reference, pair.report)
    }

    column = partner else continue
    pairs.push(TrackPair { reference: row, report: column, shared_frames: @shared[row][column] })
  }

  pairs
}

fn Overlaps.best_matching(self, reports: Size) -> Matching {
  // The solver adds one row at a time, and reads all of an earlier row's options whenever it tries
  // to move it. So a track that has met many reports goes after those that have met fewer, or each
  // of them could set it searching again.
  var rows = List.filled_by(@shared.size, row => row)
  rows.sort_by_int(row => max(@shared[row].size, few_reports))

  // Each shared frame is a gain, and so a negative cost.
  options =
    rows.map(row => @shared[row].map((column, frames) => Option { column, cost: -F64(frames) }))
  solved = assignment.solve(options, reports, :least_cost)

  var matching = Matching.new(rows.size, reports)
  for index, partner in solved.column_of {
    if partner is some(column) { matching.pair(rows[index], column) }
  }

  matching
}

// The pairs, with each track number replaced by the id at that position.
pub fn with_ids<ReferenceId: Key + Copy + Owned, ReportId: Key + Copy + Owned>(
  pairs: [TrackPair<Size, Size>],
  references: Set<ReferenceId>,
  reports: Set<ReportId>,
) -> List<TrackPair<ReferenceId, ReportId>> {
  claim result.size == pairs.size
  claim every index, pair in pairs {
    references.position(result[index].reference) == pair.reference
      and reports.position(result[index].report) == pair.report
  }

  pairs.map(pair => TrackPair {
    reference: references.key_at(pair.reference),
    report: reports.key_at(pair.report),
    shared_frames: pair.shared_frames,
  })
}

// Whether no track is in two of the pairs.
pub spec fn is_one_to_one<ReferenceId: Equal, ReportId: Equal>(
  pairs: [TrackPair<ReferenceId, ReportId>],
) -> Bool {
  every later in 0..pairs.size {
    every earlier in 0..later {
      pairs[earlier].reference != pairs[later].reference
        and pairs[earlier].report != pairs[later].report
    }
  }
}
