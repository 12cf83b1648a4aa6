// Carries what's proved about the scored part of a frame over to the whole of it.
part of idtrack

spec fn are_picked<Id: Key + Copy + Owned, Value>(
  picked: [(Id, Size)],
  objects: [(Id, Value)],
  indexes: [Size],
) -> Bool {
  picked.size == indexes.size
    and every at, index in indexes { index < objects.size and picked[at].0 == objects[index].0 }
}

// Whether `described` has the matches, misses and phantoms of a whole frame's assignment.
spec fn describes_whole<ReferenceId: Key + Copy + Owned, ReportId: Key + Copy + Owned, Reference, Report>(
  described: FrameResult<ReferenceId, ReportId>,
  references: [(ReferenceId, Reference)],
  reports: [(ReportId, Report)],
  options: [List<Option>],
  marked: Marks,
  assigned: Matching,
) -> Bool {
  marked.fits(assigned)
    and assigned.has_shape(references.size, reports.size)
    and (every found in described.matches {
      any row in 0..references.size {
        not marked.is_ignored[row]
          and outcome.describes(found, row, references, reports, options, assigned)
      }
    })
    and (every row, reference in references {
      if assigned.column_of[row] is some(column) and not marked.is_ignored[row] {
        outcome.has_match(described.matches, reference.0, reports[column].0)
      }
    })
    and (every row, reference in references {
      described.misses.has(reference.0)
        == (assigned.column_of[row] is none and not marked.is_ignored[row])
    })
    and every column, report in reports {
      described.phantoms.has(report.0)
        == (assigned.row_of[column] is none and not marked.is_optional[column])
    }
}

proof fn whole_is_described<ReferenceId: Key + Copy + Owned, ReportId: Key + Copy + Owned, Reference, Report>(
  described: FrameResult<ReferenceId, ReportId>,
  references: [(ReferenceId, Reference)],
  reports: [(ReportId, Report)],
  options: [List<Option>],
  marked: Marks,
  assigned: Matching,
  scored: Scored,
  scored_references: [(ReferenceId, Size)],
  scored_reports: [(ReportId, Size)],
) {
  require input.has_distinct_ids(references), input.has_distinct_ids(reports)
  require marked.fits(assigned), assigned.has_shape(references.size, reports.size)
  require marked.leaves(scored, options, assigned)
  require are_picked(scored_references, references, scored.rows)
  require are_picked(scored_reports, reports, scored.columns)
  require outcome.is_description(
    described, scored_references, scored_reports, scored.options, scored.matching,
  )

  claim describes_whole(described, references, reports, options, marked, assigned)
}
