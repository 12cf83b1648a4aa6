// All that's remembered from one frame to the next. It has track numbers and no ids.
import ./assignment { is_allowed, is_maximal }
import ./frame { Frame }
import ./history { History }
import ./matching { Matching }
import ./swaps { SwapFinder }
import ./whole_tracks { Overlaps }

pub type Sequence {
  // Two tracks that have matched stay paired until either of them matches another.
  pub readonly pairings: Matching = Matching.new(0, 0),
  pub readonly history: History = History.new(),
  pub readonly overlaps: Overlaps = Overlaps.new(),
  swap_finder: SwapFinder = SwapFinder.new(),
}

pub fn Sequence.new() -> Sequence { Sequence {} }

// Matches a frame's objects and records the result. The numbers of tracks include this frame's.
pub fn Sequence.add(
  edit self,
  frame: Frame,
  reference_tracks: Size,
  report_tracks: Size,
) -> Matching {
  proved require frame.is_valid()
  proved require @pairings.column_of.size <= reference_tracks,
    @pairings.row_of.size <= report_tracks

  claim @has_tracks(reference_tracks, report_tracks)
  claim result.has_shape(frame.references.size, frame.reports.size)
  claim is_allowed(result, frame.options) and is_maximal(result, frame.options)
  claim frame.keeps(old @pairings, result) and frame.has_most_matches(old @pairings, result)
  claim frame.leads_to(result, old @pairings, @pairings)

  @pairings.grow_to(reference_tracks, report_tracks)
  @history.grow_to(reference_tracks)
  @overlaps.grow_to(reference_tracks)

  matching = frame.match_objects(@pairings)
  @swap_finder.note_takeovers(frame, matching, @pairings)
  frame.update_pairings(matching, edit @pairings)
  @history.record(frame, matching, @swap_finder.complete(frame, @pairings))
  @overlaps.record(frame)
  matching
}

// Whether it has a place for just this many tracks of each side.
pub spec fn Sequence.has_tracks(self, references: Int, reports: Int) -> Bool {
  @pairings.has_shape(references, reports)
}
