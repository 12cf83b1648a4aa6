// All that's remembered from one frame to the next. It has track numbers and no ids.
import ./frame { Frame }
import ./history { History }
import ./matching { Matching, paired_rows }
import ./swaps { SwapFinder }
import ./whole_tracks { Overlaps }

pub type Sequence {
  // Two tracks that have matched stay paired until either of them matches another.
  pub readonly pairings: Matching = Matching.new(0, 0),
  pub readonly history: History = History.new(),
  pub readonly overlaps: Overlaps = Overlaps.new(),
  swap_finder: SwapFinder = SwapFinder.new(),
}

pub fn Sequence.new() -> Sequence { Sequence {} }

// Records a frame and its matches. The numbers of tracks include this frame's.
pub fn Sequence.add(
  edit self,
  frame: Frame,
  matching: Matching,
  reference_tracks: Size,
  report_tracks: Size,
) {
  spec is_valid =
    (old self).can_add(frame, reference_tracks, report_tracks) and frame.fits(matching)

  claim if is_valid { @has_tracks(reference_tracks, report_tracks) }
  claim if is_valid { frame.leads_to(matching, old @pairings, @pairings) }
  claim if is_valid {
    @history.follows(old @history, frame, matching, frame.references.size)
  }

  claim if is_valid {
    @history.counts_changes(old @history, frame, matching, paired_rows(matching.column_of))
  }

  claim @history.counts_frame(old @history, frame, matching)

  @pairings.grow_to(reference_tracks, report_tracks)
  @history.grow_to(reference_tracks)
  @overlaps.grow_to(reference_tracks)
  @swap_finder.grow_to(report_tracks)

  @swap_finder.note_matches(frame, matching, @pairings)
  frame.update_pairings(matching, edit @pairings)
  @history.record(frame, matching, @swap_finder.complete(frame, @pairings))
  @overlaps.record(frame)
}

// Whether it has a place for just this many tracks of each side.
pub spec fn Sequence.has_tracks(self, references: Int, reports: Int) -> Bool {
  @pairings.has_shape(references, reports) and @history.has_tracks(references, reports)
}

pub spec fn Sequence.can_add(
  self,
  frame: Frame,
  reference_tracks: Int,
  report_tracks: Int,
) -> Bool {
  frame.is_valid()
    and @has_tracks(@pairings.column_of.size, @pairings.row_of.size)
    and @pairings.column_of.size <= reference_tracks
    and @pairings.row_of.size <= report_tracks
    and every track in frame.reports { track < report_tracks }
}

// What `add` would make of this sequence. It's for claims, which can't edit one.
pub fn Sequence.with_frame(
  self,
  frame: Frame,
  matching: Matching,
  reference_tracks: Size,
  report_tracks: Size,
) -> Sequence {
  var next = copy self
  next.add(frame, matching, reference_tracks, report_tracks)
  next
}
