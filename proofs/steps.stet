// Says exactly what each call does to a scorer, so that proved.stet can compare two scorers.
part of idtrack

// Whether this is the frame that `peek_at_frame` makes of these objects, whatever its options.
internal spec fn Scorer.is_peek<ReferenceId, ReportId, Reference, Report>(
  self,
  frame: Frame,
  references: [(ReferenceId, Reference)],
  reports: [(ReportId, Report)],
) -> Bool {
  are_peeked(references, frame.references, @reference_ids)
    and are_peeked(reports, frame.reports, @report_ids)
    and frame.ignored == 0
    and frame.excused == 0
}

// Whether the scorer is what `record` makes of `before`.
internal spec fn Scorer.has_recorded<ReferenceId, ReportId, Reference, Report>(
  self,
  before: Scorer<ReferenceId, ReportId>,
  references: [(ReferenceId, Reference)],
  reports: [(ReportId, Report)],
  frame: Frame,
  matching: Matching,
) -> Bool {
  opaque

  @reference_ids.keys() == with_new_ids(before.reference_ids.keys(), references)
    and @report_ids.keys() == with_new_ids(before.report_ids.keys(), reports)
    and any numbered: Frame {
      @is_numbering(numbered, frame, references, reports) and @has_added(before, numbered, matching)
    }
}

// Whether `numbered` is `frame`, with the numbers that these objects now have.
internal spec fn Scorer.is_numbering<ReferenceId, ReportId, Reference, Report>(
  self,
  numbered: Frame,
  frame: Frame,
  references: [(ReferenceId, Reference)],
  reports: [(ReportId, Report)],
) -> Bool {
  are_numbered(references, numbered.references, @reference_ids)
    and are_numbered(reports, numbered.reports, @report_ids)
    and identical(numbered.options, frame.options)
    and numbered.ignored == frame.ignored
    and numbered.excused == frame.excused
}

// Whether the scorer's sequence is that of `before`, with this frame added.
internal spec fn Scorer.has_added(
  self,
  before: Scorer<ReferenceId, ReportId>,
  frame: Frame,
  matching: Matching,
) -> Bool {
  before.sequence.with_frame(frame, matching, @reference_ids.size, @report_ids.size) returns _
    and identical(
      before.sequence.with_frame(frame, matching, @reference_ids.size, @report_ids.size),
      @sequence,
    )
}

// Whether the scorer is what `add_frame` makes of `before`.
internal spec fn Scorer.is_next<ReferenceId, ReportId, Reference, Report>(
  self,
  before: Scorer<ReferenceId, ReportId>,
  references: [(ReferenceId, Reference)],
  reports: [(ReportId, Report)],
  distances: [List<F64>],
) -> Bool {
  any frame: Frame { @is_next_by(frame, before, references, reports, distances) }
}

internal spec fn Scorer.is_next_by<ReferenceId, ReportId, Reference, Report>(
  self,
  frame: Frame,
  before: Scorer<ReferenceId, ReportId>,
  references: [(ReferenceId, Reference)],
  reports: [(ReportId, Report)],
  distances: [List<F64>],
) -> Bool {
  before.is_peek(frame, references, reports)
    and is_measured(frame, distances, before.limit)
    and frame.match_objects(before.sequence.pairings) returns _
    and @has_recorded(
      before,
      references,
      reports,
      frame,
      frame.match_objects(before.sequence.pairings),
    )
}

// What `add_marked_frame` works out on its way.
internal data Step<ReferenceId: Key + Copy + Owned, ReportId: Key + Copy + Owned> {
  frame: Frame,
  marks: Marks,
  assigned: Matching,
  excused: List<Excuse<ReferenceId, ReportId>>,
  trimmed: Trimmed,
  kept_references: List<(ReferenceId, Size)>,
  kept_reports: List<(ReportId, Size)>,
}

// Whether the step is how `before` assigns these objects, and picks the ones to score.
internal spec fn Step.cuts_down<ReferenceId, ReportId, Reference, Report>(
  self,
  before: Scorer<ReferenceId, ReportId>,
  references: [(ReferenceId, Reference)],
  reports: [(ReportId, Report)],
  distances: [List<F64>],
  ignored: [ReferenceId],
  optional: [ReportId],
) -> Bool {
  opaque

  before.is_peek(@frame, references, reports)
    and is_measured(@frame, distances, before.limit)
    and are_flags(@marks.is_ignored, references, ignored)
    and are_flags(@marks.is_optional, reports, optional)
    and @frame.match_objects(before.sequence.pairings, @marks.is_ignored) returns _
    and identical(@frame.match_objects(before.sequence.pairings, @marks.is_ignored), @assigned)
    and @marks.leave_out(@frame, @assigned) returns _
    and identical(@marks.leave_out(@frame, @assigned), @trimmed)
    and are_picked(@kept_references, references, @trimmed.rows)
    and are_picked(@kept_reports, reports, @trimmed.columns)
}

spec fn are_flags<Id: Key + Copy + Owned, Value>(
  flagged: [Bool],
  objects: [(Id, Value)],
  marked: [Id],
) -> Bool {
  flagged.size == objects.size
    and every index, object in objects { flagged[index] == marked.has(object.0) }
}

// Whether `after` is `before`, with the objects that the step kept recorded.
internal spec fn Step.leads_to(
  self,
  after: Scorer<ReferenceId, ReportId>,
  before: Scorer<ReferenceId, ReportId>,
) -> Bool {
  after.has_recorded(before, @kept_references, @kept_reports, @trimmed.frame, @trimmed.matching)
}

// Whether the scorer is what `add_marked_frame` makes of `before`.
internal spec fn Scorer.is_next_marked<ReferenceId, ReportId, Reference, Report>(
  self,
  before: Scorer<ReferenceId, ReportId>,
  references: [(ReferenceId, Reference)],
  reports: [(ReportId, Report)],
  distances: [List<F64>],
  ignored: [ReferenceId],
  optional: [ReportId],
) -> Bool {
  any step: Step<ReferenceId, ReportId> {
    step.cuts_down(before, references, reports, distances, ignored, optional)
      and step.leads_to(self, before)
  }
}
