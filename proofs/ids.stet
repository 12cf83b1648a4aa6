// Carries what's proved about track numbers over to the caller's ids.
part of idtrack

// Whether `after` has all of the ids of `before`, with the same track numbers.
spec fn keeps_numbers<Id: Key + Copy + Owned>(before: Set<Id>, after: Set<Id>) -> Bool {
  before.size <= after.size
    and every index in 0..before.size { before.key_at(index) == after.key_at(index) }
}

// Whether `found` is the match of this row, in terms of the scorer's ids.
spec fn Scorer.names(
  self,
  found: Match<ReferenceId, ReportId>,
  frame: Frame,
  matching: Matching,
  row: Int,
) -> Bool {
  matching.column_of.get(row) is some(some(column))
    and frame.references.get(row) is some(reference)
    and frame.reports.get(column) is some(report)
    and @reference_ids.position(found.reference) == reference
    and @report_ids.position(found.report) == report
}

// Whether these are the frame's matches, in terms of the scorer's ids.
spec fn Scorer.names_all(
  self,
  matches: [Match<ReferenceId, ReportId>],
  frame: Frame,
  matching: Matching,
) -> Bool {
  (every found in matches {
    any row in 0..matching.column_of.size { @names(found, frame, matching, row) }
  })
    and every row, partner in matching.column_of {
      partner is none or any found in matches { @names(found, frame, matching, row) }
    }
}

proof fn pairings_come_from_matches<ReferenceId: Key + Copy + Owned, ReportId: Key + Copy + Owned>(
  before: Scorer<ReferenceId, ReportId>,
  after: Scorer<ReferenceId, ReportId>,
  frame: Frame,
  matching: Matching,
  matches: [Match<ReferenceId, ReportId>],
) {
  require keeps_numbers(before.reference_ids, after.reference_ids)
  require keeps_numbers(before.report_ids, after.report_ids)
  require frame.leads_to(matching, before.sequence.pairings, after.sequence.pairings)
  require after.names_all(matches, frame, matching)

  claim every reference: ReferenceId {
    every report: ReportId {
      if after.is_paired(reference, report) and not outcome.has_match(matches, reference, report) {
        before.is_paired(reference, report)
          and not outcome.has_reference(matches, reference)
          and not outcome.has_report(matches, report)
      }
    }
  }
}

spec fn are_numbered<Id: Key + Copy + Owned, Value>(
  objects: [(Id, Value)],
  tracks: [Size],
  ids: Set<Id>,
) -> Bool {
  tracks.size == objects.size
    and every index, object in objects { ids.position(object.0) == tracks[index] }
}

proof fn pairings_have_numbers<ReferenceId: Key + Copy + Owned, ReportId: Key + Copy + Owned, Reference, Report>(
  before: Scorer<ReferenceId, ReportId>,
  reference_ids: Set<ReferenceId>,
  report_ids: Set<ReportId>,
  references: [(ReferenceId, Reference)],
  reports: [(ReportId, Report)],
  frame: Frame,
) {
  require keeps_numbers(before.reference_ids, reference_ids),
    keeps_numbers(before.report_ids, report_ids)
  require are_numbered(references, frame.references, reference_ids)
  require are_numbered(reports, frame.reports, report_ids)

  claim every row, reference in references {
    every column, report in reports {
      before.sequence.pairings.has_pair(frame.references[row], frame.reports[column])
        == before.is_paired(reference.0, report.0)
    }
  }
}
