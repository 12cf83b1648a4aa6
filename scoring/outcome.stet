// Puts a frame's matching in terms of the caller's ids.
import ./assignment
import ./input
import ./matching { Matching }

pub data Match<ReferenceId, ReportId> { reference: ReferenceId, report: ReportId, distance: F64 }

// What became of each object in one frame. Matches and misses are in the order that the references
// were given, and phantoms in the order of the reports.
pub data FrameResult<ReferenceId, ReportId> {
  matches: List<Match<ReferenceId, ReportId>>,
  misses: List<ReferenceId>,
  phantoms: List<ReportId>,
}

pub fn describe<ReferenceId: Key + Copy + Owned, ReportId: Key + Copy + Owned, Reference, Report>(
  references: [(ReferenceId, Reference)],
  reports: [(ReportId, Report)],
  options: [List<assignment.Option>],
  matching: Matching,
) -> FrameResult<ReferenceId, ReportId> {
  proved require matching.has_shape(references.size, reports.size)
  proved require input.has_distinct_ids(references), input.has_distinct_ids(reports)

  claim result.matches.size == matching.size
  claim result.matches.size + result.misses.size == references.size
  claim result.matches.size + result.phantoms.size == reports.size
  claim is_one_to_one(result.matches)
  claim every found in result.matches {
    any row in 0..references.size {
      describes(found, row, references, reports, options, matching)
    }
  }

  claim every row, partner in matching.column_of {
    if partner is some(column) {
      any found in result.matches {
        found.reference == references[row].0 and found.report == reports[column].0
      }
    }
  }

  var outcome = FrameResult<ReferenceId, ReportId> { matches: [], misses: [], phantoms: [] }
  for row, partner in matching.column_of {
    invariant outcome.matches.size == matching.column_of[..row].count(each => each is not none)
    invariant outcome.matches.size + outcome.misses.size == row
    invariant every found in outcome.matches {
      any done in 0..row {
        describes(found, done, references, reports, options, matching)
      }
    }

    invariant every done in 0..row {
      if matching.column_of[done] is some(column) {
        any found in outcome.matches {
          found.reference == references[done].0 and found.report == reports[column].0
        }
      }
    }

    if partner is some(column) {
      outcome.matches.push(Match {
        reference: references[row].0,
        report: reports[column].0,
        distance: assignment.cost_of(options[row], column),
      })
    } else {
      outcome.misses.push(references[row].0)
    }
  }

  for column, partner in matching.row_of {
    invariant outcome.phantoms.size + matching.row_of[..column].count(each => each is not none)
      == column

    if partner is none { outcome.phantoms.push(reports[column].0) }
  }

  outcome
}

// Whether no reference id and no reported id is in two of the matches.
pub spec fn is_one_to_one<ReferenceId: Equal, ReportId: Equal>(
  matches: [Match<ReferenceId, ReportId>],
) -> Bool {
  every later in 0..matches.size {
    every earlier in 0..later {
      matches[earlier].reference != matches[later].reference
        and matches[earlier].report != matches[later].report
    }
  }
}

// Whether `found` is the match that this row has.
pub spec fn describes<ReferenceId: Equal, ReportId: Equal, Reference, Report>(
  found: Match<ReferenceId, ReportId>,
  row: Int,
  references: [(ReferenceId, Reference)],
  reports: [(ReportId, Report)],
  options: [List<assignment.Option>],
  matching: Matching,
) -> Bool {
  matching.column_of.get(row) is some(some(column))
    and references.get(row)?.0 == found.reference
    and reports.get(column)?.0 == found.report
    and options.get(row) is some(nearby)
    and any option in nearby {
      option.column == column and identical(option.cost, found.distance)
    }
}
