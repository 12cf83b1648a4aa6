// Scores a frame in which some objects are marked as ones that nobody could follow.
part of idtrack

// Scores the next frame as `add_frame` does, but the references whose ids are in `ignored` needn't
// be followed, and the reports whose ids are in `optional` needn't have a reference.
//
// All the objects are assigned as equals. A report is excused if it went to an ignored reference,
// or if it's optional and went to nothing. The frame is then scored as if the ignored references
// and the excused reports hadn't been listed.
//
// A mark is for this frame alone, and one for an id that isn't listed does nothing.
pub fn Scorer.add_marked_frame<ReferenceId, ReportId, Reference, Report, E>(
  edit self,
  references: [(ReferenceId, Reference)],
  reports: [(ReportId, Report)],
  distance: fn(Reference, Report) -> F64 fails E,
  ignored: [ReferenceId] = [],
  optional: [ReportId] = [],
) -> ignorable MarkedFrameResult<ReferenceId, ReportId> fails FrameError | E {
  if input.find_repeat(references) is some(index) { fail FrameError.repeated_reference(index) }
  if input.find_repeat(reports) is some(index) { fail FrameError.repeated_report(index) }
  options = input.measure(references, reports, @limit, distance)

  // An object that's left out mustn't use up a track number, since those decide ties between whole
  // tracks and the order of what's returned.
  whole = Frame {
    references: peek_at_tracks(@reference_ids, references),
    reports: peek_at_tracks(@report_ids, reports),
    options,
  }

  marked = Marks { is_ignored: flags(references, ignored), is_optional: flags(reports, optional) }
  assigned = whole.match_objects(@sequence.pairings, marked.is_ignored)
  excused = outcome.describe_excuses(references, reports, marked, assigned)
  scored = marked.leave_out(whole.options, assigned)

  FrameResult { matches, misses, phantoms } = @add_scored(
    pick_ids(references, scored.rows),
    pick_ids(reports, scored.columns),
    scored.options,
    scored.matching,
  )

  @sequence.count_left_out(references.size - scored.rows.size, excused.size)
  MarkedFrameResult { matches, misses, phantoms, excused }
}

// The ids of the objects at these indexes, each with its index for a value.
fn pick_ids<Id: Copy + Owned, Value>(objects: [(Id, Value)], indexes: [Size]) -> List<(Id, Size)> {
  indexes.map(index => (objects[index].0, index))
}

// Records the objects that are scored, as if they were the whole frame.
fn Scorer.add_scored(
  edit self,
  references: [(ReferenceId, Size)],
  reports: [(ReportId, Size)],
  take options: List<List<Option>>,
  matching: Matching,
) -> FrameResult<ReferenceId, ReportId> {
  numbered = Frame {
    references: number_tracks(edit @reference_ids, references),
    reports: number_tracks(edit @report_ids, reports),
    options,
  }

  @sequence.add_matched(numbered, matching, @reference_ids.size, @report_ids.size)
  outcome.describe(references, reports, numbered.options, matching)
}
