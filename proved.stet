// Generic code is proved for the types that it's called with, and this file makes those calls.
import ./idtrack { FrameResult, Scorer, TrackPairing }

// Each reference's value is its distance to each report, and a report's value is its index there.
// So this covers every distance function that gives one answer for a pair.
pub fn add_any_frame(
  edit scorer: Scorer<Text, Int>,
  references: [(Text, List<F64>)],
  reports: [(Int, Size)],
) -> FrameResult<Text, Int> {
  scorer.add_frame(references, reports, (distances, index) => distances.get(index) else F64.nan())
}

pub fn pair_any_tracks(scorer: Scorer<Text, Int>) -> TrackPairing<Text, Int> {
  scorer.pair_tracks()
}
