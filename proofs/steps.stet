// Says exactly what a marked frame does to a scorer, so that proved.stet can compare two of them.
part of idtrack

// What `add_marked_frame` works out on its way.
internal data Step<ReferenceId: Key + Copy + Owned, ReportId: Key + Copy + Owned> {
  whole: Frame,
  marked: Marks,
  assigned: Matching,
  scored: Scored,
  scored_references: List<(ReferenceId, Size)>,
  scored_reports: List<(ReportId, Size)>,
  // The scorer, before it has counted what was left out.
  recorded: Scorer<ReferenceId, ReportId>,
}

// Whether the step is how `before` assigns these objects, and picks the ones to score.
internal spec fn Step.cuts_down<ReferenceId, ReportId, Reference, Report>(
  self,
  before: Scorer<ReferenceId, ReportId>,
  references: [(ReferenceId, Reference)],
  reports: [(ReportId, Report)],
  distances: [List<F64>],
  ignored: [ReferenceId],
  optional: [ReportId],
) -> Bool {
  opaque

  are_peeked(references, @whole.references, before.reference_ids)
    and are_peeked(reports, @whole.reports, before.report_ids)
    and is_measured(@whole, distances, before.limit)
    and are_flags(@marked.is_ignored, references, ignored)
    and are_flags(@marked.is_optional, reports, optional)
    and @whole.match_objects(before.sequence.pairings, @marked.is_ignored) returns _
    and identical(@whole.match_objects(before.sequence.pairings, @marked.is_ignored), @assigned)
    and @marked.leave_out(@whole.options, @assigned) returns _
    and identical(@marked.leave_out(@whole.options, @assigned), @scored)
    and are_picked(@scored_references, references, @scored.rows)
    and are_picked(@scored_reports, reports, @scored.columns)
}

spec fn are_flags<Id: Key + Copy + Owned, Value>(
  flagged: [Bool],
  objects: [(Id, Value)],
  marked: [Id],
) -> Bool {
  flagged.size == objects.size
    and every index, object in objects { flagged[index] == marked.has(object.0) }
}

// Whether `after` is `before` with the step's objects added, of this many that were given.
internal spec fn Step.leads_to(
  self,
  after: Scorer<ReferenceId, ReportId>,
  before: Scorer<ReferenceId, ReportId>,
  references: Size,
  reports: Size,
) -> Bool {
  opaque

  @recorded.is_next_with(
    before, @scored_references, @scored_reports, @scored.options, @scored.matching,
  )
    and after.reference_ids.keys() == @recorded.reference_ids.keys()
    and after.report_ids.keys() == @recorded.report_ids.keys()
    and @scored.rows.size <= references
    and @scored.columns.size <= reports
    and @recorded.sequence.with_left_out(
      references - @scored.rows.size,
      reports - @scored.columns.size,
    ) returns _
    and identical(
      @recorded.sequence.with_left_out(
        references - @scored.rows.size,
        reports - @scored.columns.size,
      ),
      after.sequence,
    )
}

internal spec fn Scorer.is_next_marked<ReferenceId, ReportId, Reference, Report>(
  self,
  before: Scorer<ReferenceId, ReportId>,
  references: [(ReferenceId, Reference)],
  reports: [(ReportId, Report)],
  distances: [List<F64>],
  ignored: [ReferenceId],
  optional: [ReportId],
) -> Bool {
  references.size <= 1 << 56 and reports.size <= 1 << 56 and any step: Step<ReferenceId, ReportId> {
    step.cuts_down(before, references, reports, distances, ignored, optional)
      and step.leads_to(self, before, references.size, reports.size)
  }
}

// Whether the scorer is `before` with these objects added, under this matching.
internal spec fn Scorer.is_next_with(
  self,
  before: Scorer<ReferenceId, ReportId>,
  references: [(ReferenceId, Size)],
  reports: [(ReportId, Size)],
  options: [List<Option>],
  matching: Matching,
) -> Bool {
  opaque

  @reference_ids.keys() == with_new_ids(before.reference_ids.keys(), references)
    and @report_ids.keys() == with_new_ids(before.report_ids.keys(), reports)
    and any frame: Frame {
      @records(frame, before, references, reports, options, matching)
    }
}

internal spec fn Scorer.records(
  self,
  frame: Frame,
  before: Scorer<ReferenceId, ReportId>,
  references: [(ReferenceId, Size)],
  reports: [(ReportId, Size)],
  options: [List<Option>],
  matching: Matching,
) -> Bool {
  are_numbered(references, frame.references, @reference_ids)
    and are_numbered(reports, frame.reports, @report_ids)
    and identical(frame.options, options)
    and before.sequence.with_matched(
      frame, matching, @reference_ids.size, @report_ids.size,
    ) returns _
    and identical(
      before.sequence.with_matched(frame, matching, @reference_ids.size, @report_ids.size),
      @sequence,
    )
}
