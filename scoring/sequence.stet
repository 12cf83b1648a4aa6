// All that's remembered from one frame to the next. It has track numbers and no ids.
import ./frame { Frame }
import ./history { History }
import ./matching { Matching }
import ./swaps { SwapFinder }
import ./whole_tracks { Overlaps }

pub type Sequence {
  // Two tracks that have matched stay paired until either of them matches another.
  pub readonly pairings: Matching = Matching.new(0, 0),
  pub readonly history: History = History.new(),
  pub readonly overlaps: Overlaps = Overlaps.new(),
  swap_finder: SwapFinder = SwapFinder.new(),
}

pub fn Sequence.new() -> Sequence { Sequence {} }

// Matches a frame's objects and records the result. The numbers of tracks include this frame's.
pub fn Sequence.add(
  edit self,
  frame: Frame,
  reference_tracks: Size,
  report_tracks: Size,
) -> Matching {
  proved require frame.is_valid()

  @pairings.grow_to(reference_tracks, report_tracks)
  @history.grow_to(reference_tracks)
  @overlaps.grow_to(reference_tracks)

  matching = frame.match_objects(@pairings)
  @swap_finder.note_takeovers(frame, matching, @pairings)
  frame.update_pairings(matching, edit @pairings)
  @history.record(frame, matching, @swap_finder.complete(frame, @pairings))
  @overlaps.record(frame)
  matching
}
