// No program uses this file, which is here for two jobs. Generic code is only proved for the types
// and functions that it's called with, so this makes those calls. And a claim about renaming
// compares two runs, so it needs a function that makes both.
import ./idtrack {
  Event, FrameResult, MarkedFrameResult, ReferenceRow, Scorer, Scores, Step, TrackPairing,
  is_measured,
}
import ./scoring/frame { Frame, are_distinct, with_new_ids }
import ./scoring/input { has_distinct_ids }
import ./scoring/matching { Matching }

// A reference's value is its distance to each report, and a report's value is its index there. So
// this stands for every distance function that gives one answer for a pair.
fn look_up(distances: List<F64>, index: Size) -> F64 { distances.get(index) else F64.nan() }

pub data AnyMarks { ignored: List<Text>, optional: List<Size> }

// A frame that has no `marks` goes to `add_frame`.
pub data AnyFrame {
  references: List<(Text, List<F64>)>,
  reports: List<(Size, Size)>,
  marks: AnyMarks?,
}

spec fn AnyFrame.is_valid(self) -> Bool {
  has_distinct_ids(@references)
    and has_distinct_ids(@reports)
    and @references.all(reference => @reports.all(report => look_up(reference.1, report.1) >= 0.0))
}

pub fn add_any_frame(edit scorer: Scorer<Text, Size>, frame: AnyFrame) -> FrameResult<Text, Size> {
  scorer.add_frame(frame.references, frame.reports, look_up)
}

pub fn add_any_marked_frame(
  edit scorer: Scorer<Text, Size>,
  frame: AnyFrame,
  marks: AnyMarks,
) -> MarkedFrameResult<Text, Size> {
  scorer.add_marked_frame(frame.references, frame.reports, look_up, marks.ignored, marks.optional)
}

pub fn pair_any_tracks(scorer: Scorer<Text, Size>) -> TrackPairing<Text, Size> {
  scorer.pair_tracks()
}

// All that a scorer says about a sequence.
pub data Summary {
  scores: Scores,
  rows: List<ReferenceRow<Text>>,
  timeline: List<Event<Text, Size>>,
  tracks: TrackPairing<Text, Size>,
}

fn summarize(scorer: Scorer<Text, Size>) -> Summary {
  Summary {
    scores: scorer.scores(),
    rows: scorer.rows(),
    timeline: scorer.timeline(),
    tracks: scorer.pair_tracks(),
  }
}

// Scores a sequence as it is, and again with each reported id replaced by `names[id]`. Nothing
// differs but the names, so the renaming can't have created a switch.
pub fn score_with_both_names(limit: F64, frames: [AnyFrame], names: [Size]) -> (Summary, Summary) {
  proved require are_distinct(names)

  // Nor can it get a good frame refused, which would leave the other claims with nothing to say.
  claim succeeds == (limit >= 0.0 and every frame in frames { frame.is_valid() })
  claim if succeeds { identical(result.0.scores, result.1.scores) }
  claim if succeeds { result.0.rows == result.1.rows }
  claim if succeeds {
    is_renamed_timeline(result.1.timeline, result.0.timeline, names)
  }

  claim if succeeds { is_renamed_pairing(result.1.tracks, result.0.tracks, names) }

  var plain = Scorer<Text, Size>.new(limit), renamed = Scorer<Text, Size>.new(limit)
  for frame in frames {
    // The two scorers never differ in anything but the names.
    invariant is_renamed(renamed, plain, names)

    if frame.marks is some(marks) {
      add_marked_to_both(edit plain, edit renamed, frame, marks, names)
    } else {
      add_to_both(edit plain, edit renamed, frame, names)
    }
  }

  (summarize(plain), summarize(renamed))
}

fn add_to_both(
  edit plain: Scorer<Text, Size>,
  edit renamed: Scorer<Text, Size>,
  frame: AnyFrame,
  names: [Size],
) {
  proved require is_renamed(renamed, plain, names), are_distinct(names)

  claim succeeds == frame.is_valid()
  claim if succeeds { is_renamed(renamed, plain, names) }

  reports = frame.reports.map(((id, value)) => (names[id], value))
  spec distances =
    frame.references.map(reference => frame.reports.map(report => look_up(reference.1, report.1)))
  spec renamed_distances =
    frame.references.map(reference => reports.map(report => look_up(reference.1, report.1)))

  prove identical(distances, renamed_distances)

  plain.add_frame(frame.references, frame.reports, look_up)
  renamed.add_frame(frame.references, reports, look_up)
  prove every one: Frame {
    every other: Frame {
      if plain.is_next_by(one, old plain, frame.references, frame.reports, distances)
          and renamed.is_next_by(other, old renamed, frame.references, reports, distances) {
        is_renamed(renamed, plain, names)
      }
    }
  } by {
    both_peek_alike(old plain, one, old renamed, other, frame, reports, distances, names)
    both_record_alike(
      old plain,
      plain,
      old renamed,
      renamed,
      frame.references,
      frame.reports,
      reports,
      one,
      one.match_objects((old plain).sequence.pairings),
      names,
    )
  }
}

fn add_marked_to_both(
  edit plain: Scorer<Text, Size>,
  edit renamed: Scorer<Text, Size>,
  frame: AnyFrame,
  marks: AnyMarks,
  names: [Size],
) {
  proved require is_renamed(renamed, plain, names), are_distinct(names)

  claim succeeds == frame.is_valid()
  claim if succeeds { is_renamed(renamed, plain, names) }

  reports = frame.reports.map(((id, value)) => (names[id], value))
  optional = marks.optional.map(id => names[id])

  spec distances =
    frame.references.map(reference => frame.reports.map(report => look_up(reference.1, report.1)))
  spec renamed_distances =
    frame.references.map(reference => reports.map(report => look_up(reference.1, report.1)))

  prove identical(distances, renamed_distances)

  plain.add_marked_frame(frame.references, frame.reports, look_up, marks.ignored, marks.optional)
  renamed.add_marked_frame(frame.references, reports, look_up, marks.ignored, optional)
  prove every one: Step<Text, Size> {
    every other: Step<Text, Size> {
      if one.cuts_down(
        old plain,
        frame.references,
        frame.reports,
        distances,
        marks.ignored,
        marks.optional,
      )
          and one.leads_to(plain, old plain)
          and other.cuts_down(
            old renamed,
            frame.references,
            reports,
            distances,
            marks.ignored,
            optional,
          )
          and other.leads_to(renamed, old renamed) {
        is_renamed(renamed, plain, names)
      }
    }
  } by {
    both_trim_alike(
      old plain,
      one,
      old renamed,
      other,
      frame,
      marks,
      reports,
      optional,
      distances,
      names,
    )
    both_record_alike(
      old plain,
      plain,
      old renamed,
      renamed,
      one.kept_references,
      one.kept_reports,
      other.kept_reports,
      one.trimmed.frame,
      one.trimmed.matching,
      names,
    )
  }
}

// Both scorers turn the frame into the same track numbers and the same options.
proof fn both_peek_alike(
  plain: Scorer<Text, Size>,
  one: Frame,
  renamed: Scorer<Text, Size>,
  other: Frame,
  frame: AnyFrame,
  reports: [(Size, Size)],
  distances: [List<F64>],
  names: [Size],
) {
  require is_renamed(renamed, plain, names), are_distinct(names)
  require are_renamed_objects(reports, frame.reports, names)
  require plain.is_peek(one, frame.references, frame.reports),
    is_measured(one, distances, plain.limit)
  require renamed.is_peek(other, frame.references, reports),
    is_measured(other, distances, renamed.limit)

  claim identical(one, other)

  prove every reference in frame.references {
    plain.reference_ids.position(reference.0) == renamed.reference_ids.position(reference.0)
  }

  prove every index, report in frame.reports {
    plain.report_ids.position(report.0) == renamed.report_ids.position(reports[index].0)
  }

  prove identical(one.references, other.references)
  prove identical(one.reports, other.reports)
  prove identical(one.options, other.options)
}

// Both scorers find the same pairings and the same marks, and so leave out the same objects.
proof fn both_trim_alike(
  plain: Scorer<Text, Size>,
  one: Step<Text, Size>,
  renamed: Scorer<Text, Size>,
  other: Step<Text, Size>,
  frame: AnyFrame,
  marks: AnyMarks,
  reports: [(Size, Size)],
  optional: [Size],
  distances: [List<F64>],
  names: [Size],
) {
  require is_renamed(renamed, plain, names), are_distinct(names)
  require are_renamed_objects(reports, frame.reports, names)
  require every index, report in frame.reports {
    marks.optional.has(report.0) == optional.has(reports[index].0)
  }

  require one.cuts_down(
    plain, frame.references, frame.reports, distances, marks.ignored, marks.optional,
  )
  require other.cuts_down(renamed, frame.references, reports, distances, marks.ignored, optional)

  claim identical(one.trimmed, other.trimmed)
  claim identical(one.kept_references, other.kept_references)
  claim are_renamed_objects(other.kept_reports, one.kept_reports, names)

  both_peek_alike(plain, one.frame, renamed, other.frame, frame, reports, distances, names)
  prove identical(one.marks.is_ignored, other.marks.is_ignored)
  prove identical(one.marks.is_optional, other.marks.is_optional)

  // The same frame, pairings and marks are assigned in the same way, even in a tie.
  prove identical(one.assigned, other.assigned)
}

// Both scorers give the new ids the same numbers, and so add the same frame to their sequences.
proof fn both_record_alike<Reference>(
  plain_before: Scorer<Text, Size>,
  plain: Scorer<Text, Size>,
  renamed_before: Scorer<Text, Size>,
  renamed: Scorer<Text, Size>,
  references: [(Text, Reference)],
  reports: [(Size, Size)],
  renamed_reports: [(Size, Size)],
  frame: Frame,
  matching: Matching,
  names: [Size],
) {
  require is_renamed(renamed_before, plain_before, names), are_distinct(names)
  require are_renamed_objects(renamed_reports, reports, names)
  require plain.has_recorded(plain_before, references, reports, frame, matching)
  require renamed.has_recorded(renamed_before, references, renamed_reports, frame, matching)

  claim identical(plain.sequence, renamed.sequence)
  claim plain.reference_ids.keys() == renamed.reference_ids.keys()
  claim are_renamed(renamed.report_ids.keys(), plain.report_ids.keys(), names)

  new_ids_are_renamed(
    plain_before.report_ids.keys(),
    renamed_before.report_ids.keys(),
    reports,
    renamed_reports,
    names,
  )
  prove every one: Frame {
    every other: Frame {
      if plain.is_numbering(one, frame, references, reports)
          and plain.has_added(plain_before, one, matching)
          and renamed.is_numbering(other, frame, references, renamed_reports)
          and renamed.has_added(renamed_before, other, matching) {
        identical(plain.sequence, renamed.sequence)
      }
    }
  } by {
    prove every row, reference in references {
      renamed.reference_ids.keys()[one.references[row]] == reference.0
    }

    prove every row in 0..references.size { one.references[row] == other.references[row] }
    prove identical(one.references, other.references)
    prove every index in 0..reports.size { one.reports[index] == other.reports[index] }
    prove identical(one.reports, other.reports)
    prove identical(one, other)
  }
}

proof fn new_ids_are_renamed(
  known: [Size],
  renamed_known: [Size],
  reports: [(Size, Size)],
  renamed_reports: [(Size, Size)],
  names: [Size],
) {
  require are_distinct(names), are_renamed(renamed_known, known, names)
  require renamed_reports.size == reports.size
  require every index, report in reports { names.get(report.0) == renamed_reports[index].0 }
  claim are_renamed(
    with_new_ids(renamed_known, renamed_reports),
    with_new_ids(known, reports),
    names,
  )

  if reports.size > 0 {
    last = reports.size - 1
    new_ids_are_renamed(known, renamed_known, reports[..last], renamed_reports[..last], names)
  }
}

// Whether a scorer is the same as `plain`, but has `names[id]` for each of its reported ids.
spec fn is_renamed(renamed: Scorer<Text, Size>, plain: Scorer<Text, Size>, names: [Size]) -> Bool {
  identical(renamed.limit, plain.limit)
    and identical(renamed.sequence, plain.sequence)
    and renamed.reference_ids.keys() == plain.reference_ids.keys()
    and are_renamed(renamed.report_ids.keys(), plain.report_ids.keys(), names)
}

spec fn are_renamed(renamed: [Size], ids: [Size], names: [Size]) -> Bool {
  renamed.size == ids.size
    and every index, id in ids { id < names.size and names[id] == renamed[index] }
}

spec fn are_renamed_objects(
  renamed: [(Size, Size)],
  objects: [(Size, Size)],
  names: [Size],
) -> Bool {
  renamed.size == objects.size
    and every index, object in objects { names.get(object.0) == renamed[index].0 }
}

spec fn is_renamed_timeline(
  renamed: [Event<Text, Size>],
  plain: [Event<Text, Size>],
  names: [Size],
) -> Bool {
  renamed.size == plain.size
    and every index, event in plain { is_renamed_event(renamed[index], event, names) }
}

spec fn is_renamed_event(
  renamed: Event<Text, Size>,
  plain: Event<Text, Size>,
  names: [Size],
) -> Bool {
  renamed.first_frame == plain.first_frame
    and renamed.last_frame == plain.last_frame
    and match plain.kind {
      :gap(_) | :rejoined(_) | :swap(_, _) => renamed.kind == plain.kind
      :switch(reference, former, report) => renamed.kind is :switch(same, from, to)
        and same == reference
        and names.get(former) == from
        and names.get(report) == to
      :phantom(report) => renamed.kind is :phantom(name) and names.get(report) == name
      :duplicate(report, reference) =>
        renamed.kind is :duplicate(name, same) and same == reference and names.get(report) == name
    }
}

spec fn is_renamed_pairing(
  renamed: TrackPairing<Text, Size>,
  plain: TrackPairing<Text, Size>,
  names: [Size],
) -> Bool {
  renamed.references == plain.references
    and renamed.reports == plain.reports
    and renamed.pairs.size == plain.pairs.size
    and every index, pair in plain.pairs {
      renamed.pairs[index].reference == pair.reference
        and names.get(pair.report) == renamed.pairs[index].report
        and renamed.pairs[index].shared_frames == pair.shared_frames
    }
}
