// All that's remembered from one frame to the next. It has track numbers and no ids.
import ./frame { Frame }
import ./history { History }
import ./matching { Matching, paired_rows }
import ./problem { is_allowed, is_maximal }
import ./swaps { SwapFinder }
import ./whole_tracks { Overlaps }

pub type Sequence {
  // Two tracks that have matched stay paired until either of them matches another.
  pub readonly pairings: Matching = Matching.new(0, 0),
  pub readonly history: History = History.new(),
  pub readonly overlaps: Overlaps = Overlaps.new(),
  swap_finder: SwapFinder = SwapFinder.new(),
}

pub fn Sequence.new() -> Sequence { Sequence {} }

// Matches a frame's objects and records the result. The numbers of tracks include this frame's.
pub fn Sequence.add(
  edit self,
  frame: Frame,
  reference_tracks: Size,
  report_tracks: Size,
) -> Matching {
  spec is_valid = (old self).can_add(frame, reference_tracks, report_tracks)

  claim if is_valid { @has_tracks(reference_tracks, report_tracks) }
  claim result.has_shape(frame.references.size, frame.reports.size)
  claim is_allowed(result, frame.options) and is_maximal(result, frame.options)
  claim if is_valid {
    frame.keeps(old @pairings, result) and frame.has_most_matches(old @pairings, result)
  }

  claim if is_valid { frame.leads_to(result, old @pairings, @pairings) }
  claim if is_valid {
    @history.follows(old @history, frame, result, frame.references.size)
  }

  claim if is_valid {
    @history.counts_changes(old @history, frame, result, paired_rows(result.column_of))
  }

  claim @history.scores.duplicates
    == old @history.scores.duplicates + frame.duplicates(result, frame.reports.size)

  // A user's own claim about the totals can need these, though no proof here does.
  claim @history.scores.matches == old @history.scores.matches + result.size
  claim @history.scores.references == old @history.scores.references + frame.references.size
  claim @history.scores.reports == old @history.scores.reports + frame.reports.size

  matching = frame.match_objects(@pairings)
  @add_matched(frame, matching, reference_tracks, report_tracks)
  matching
}

// Records a frame whose matches have been decided.
pub fn Sequence.add_matched(
  edit self,
  frame: Frame,
  matching: Matching,
  reference_tracks: Size,
  report_tracks: Size,
) {
  spec is_valid =
    (old self).can_add(frame, reference_tracks, report_tracks) and frame.fits(matching)

  claim if is_valid { @has_tracks(reference_tracks, report_tracks) }
  claim if is_valid { frame.leads_to(matching, old @pairings, @pairings) }
  claim if is_valid {
    @history.follows(old @history, frame, matching, frame.references.size)
  }

  claim if is_valid {
    @history.counts_changes(old @history, frame, matching, paired_rows(matching.column_of))
  }

  claim @history.scores.duplicates
    == old @history.scores.duplicates + frame.duplicates(matching, frame.reports.size)

  claim @history.scores.matches == old @history.scores.matches + matching.size
  claim @history.scores.references == old @history.scores.references + frame.references.size
  claim @history.scores.reports == old @history.scores.reports + frame.reports.size

  @pairings.grow_to(reference_tracks, report_tracks)
  @history.grow_to(reference_tracks)
  @overlaps.grow_to(reference_tracks)
  @swap_finder.grow_to(report_tracks)

  @swap_finder.note_matches(frame, matching, @pairings)
  frame.update_pairings(matching, edit @pairings)
  @history.record(frame, matching, @swap_finder.complete(frame, @pairings))
  @overlaps.record(frame)
}

// Counts the objects that were left out of a frame.
pub fn Sequence.count_left_out(edit self, ignored: Size, excused: Size) {
  @history.count_left_out(ignored, excused)
}

// Whether it has a place for just this many tracks of each side.
pub spec fn Sequence.has_tracks(self, references: Int, reports: Int) -> Bool {
  @pairings.has_shape(references, reports) and @history.has_tracks(references, reports)
}

pub spec fn Sequence.can_add(
  self,
  frame: Frame,
  reference_tracks: Int,
  report_tracks: Int,
) -> Bool {
  frame.is_valid()
    and @has_tracks(@pairings.column_of.size, @pairings.row_of.size)
    and @pairings.column_of.size <= reference_tracks
    and @pairings.row_of.size <= report_tracks
    and every track in frame.reports { track < report_tracks }
}

// What `add` would make of this sequence. It's for claims, which can't edit one.
pub fn Sequence.with_frame(
  self,
  frame: Frame,
  reference_tracks: Size,
  report_tracks: Size,
) -> Sequence {
  var next = copy self
  _ = next.add(frame, reference_tracks, report_tracks)
  next
}

// The same for `add_matched`.
pub fn Sequence.with_matched(
  self,
  frame: Frame,
  matching: Matching,
  reference_tracks: Size,
  report_tracks: Size,
) -> Sequence {
  var next = copy self
  next.add_matched(frame, matching, reference_tracks, report_tracks)
  next
}

// The same for `count_left_out`.
pub fn Sequence.with_left_out(self, ignored: Size, excused: Size) -> Sequence {
  var next = copy self
  next.count_left_out(ignored, excused)
  next
}
