// This file is only here for its proofs. Generic code is proved for the types and functions that
// it's called with, and this makes those calls.
import ./idtrack { FrameResult, Scorer, Scores, TrackPairing }
import ./scoring/frame { Frame, are_distinct, number_tracks, with_new_ids }
import ./scoring/input

// A reference's value is its distance to each report, and a report's value is its index there. So
// this stands for every distance function that gives one answer for a pair.
fn look_up(distances: List<F64>, index: Size) -> F64 { distances.get(index) else F64.nan() }

pub data AnyFrame { references: List<(Text, List<F64>)>, reports: List<(Size, Size)> }

pub fn add_any_frame(edit scorer: Scorer<Text, Size>, frame: AnyFrame) -> FrameResult<Text, Size> {
  scorer.add_frame(frame.references, frame.reports, look_up)
}

pub fn pair_any_tracks(scorer: Scorer<Text, Size>) -> TrackPairing<Text, Size> {
  scorer.pair_tracks()
}

// Scores a sequence as it is, and again with each reported id replaced by `names[id]`. The scores
// are the same, so the renaming can't have created a switch.
pub fn score_with_both_names(limit: F64, frames: [AnyFrame], names: [Size]) -> (Scores, Scores) {
  proved require are_distinct(names)

  claim if succeeds { identical(result.0, result.1) }

  var plain = Scorer<Text, Size>.new(limit), renamed = Scorer<Text, Size>.new(limit)
  for frame in frames {
    // The two scorers never differ in anything but the names.
    invariant is_renamed(renamed, plain, names)

    add_to_both(edit plain, edit renamed, frame, names)
  }

  (plain.scores(), renamed.scores())
}

fn add_to_both(
  edit plain: Scorer<Text, Size>,
  edit renamed: Scorer<Text, Size>,
  frame: AnyFrame,
  names: [Size],
) {
  proved require is_renamed(renamed, plain, names), are_distinct(names)

  claim if succeeds { is_renamed(renamed, plain, names) }

  reports = frame.reports.map(((id, value)) => (names[id], value))
  proof new_ids_are_renamed(
    plain.report_ids.keys(),
    renamed.report_ids.keys(),
    frame.reports,
    reports,
    names,
  )

  // Both scorers turn the frame into the same track numbers and the same options.
  tracks = track_numbers(plain.report_ids, frame.reports)
  renamed_tracks = track_numbers(renamed.report_ids, reports)
  prove every index in 0..reports.size { tracks[index] == renamed_tracks[index] }
  prove identical(tracks, renamed_tracks)

  options = input.measure(frame.references, frame.reports, plain.limit, look_up)
  renamed_options = input.measure(frame.references, reports, renamed.limit, look_up)
  prove every reference in frame.references {
    identical(
      frame.reports.map(report => look_up(reference.1, report.1)),
      reports.map(report => look_up(reference.1, report.1)),
    )
  }

  prove identical(options, renamed_options)

  // So both of their sequences take the same step.
  numbered = Frame {
    references: track_numbers(plain.reference_ids, frame.references),
    reports: tracks,
    options,
  }

  var expected = copy plain.sequence
  plain.add_frame(frame.references, frame.reports, look_up)
  _ = expected.add(numbered, plain.reference_ids.size, plain.report_ids.size)
  prove identical(expected, plain.sequence)

  renamed.add_frame(frame.references, reports, look_up)
  prove are_renamed(renamed.report_ids.keys(), plain.report_ids.keys(), names)
  prove renamed.report_ids.size == plain.report_ids.size
  prove identical(renamed.reference_ids, plain.reference_ids)
  prove identical(expected, renamed.sequence)
}

fn track_numbers<Id: Key + Copy + Owned, Value>(
  known: Set<Id>,
  objects: [(Id, Value)],
) -> List<Size> {
  var ids = copy known
  number_tracks(edit ids, objects)
}

proof fn new_ids_are_renamed(
  known: [Size],
  renamed_known: [Size],
  reports: [(Size, Size)],
  renamed_reports: [(Size, Size)],
  names: [Size],
) {
  require are_distinct(names), are_renamed(renamed_known, known, names)
  require renamed_reports.size == reports.size
  require every index, report in reports { names.get(report.0) == renamed_reports[index].0 }
  claim are_renamed(
    with_new_ids(renamed_known, renamed_reports),
    with_new_ids(known, reports),
    names,
  )

  if reports.size > 0 {
    last = reports.size - 1
    new_ids_are_renamed(known, renamed_known, reports[..last], renamed_reports[..last], names)
  }
}

// Whether a scorer is the same as `plain`, but has `names[id]` for each of its reported ids.
spec fn is_renamed(renamed: Scorer<Text, Size>, plain: Scorer<Text, Size>, names: [Size]) -> Bool {
  identical(renamed.limit, plain.limit)
    and identical(renamed.sequence, plain.sequence)
    and identical(renamed.reference_ids, plain.reference_ids)
    and are_renamed(renamed.report_ids.keys(), plain.report_ids.keys(), names)
}

spec fn are_renamed(renamed: [Size], ids: [Size], names: [Size]) -> Bool {
  renamed.size == ids.size
    and every index, id in ids { id < names.size and names[id] == renamed[index] }
}
