// Puts a frame's matching in terms of the caller's ids.
import ./input
import ./marks { Marks }
import ./matching { Matching, paired_rows }
import ./problem { Option, cost_of }

part proofs/outcome

pub data Match<ReferenceId, ReportId> { reference: ReferenceId, report: ReportId, distance: F64 }

// What became of each object in one frame. Matches and misses are in the order that the references
// were given, and phantoms in the order of the reports.
pub data FrameResult<ReferenceId, ReportId> {
  matches: List<Match<ReferenceId, ReportId>>,
  misses: List<ReferenceId>,
  phantoms: List<ReportId>,
}

// A report that's left out of the score, and the ignored reference that it was assigned to. That's
// none for an optional report that was assigned to nothing.
pub data Excuse<ReferenceId, ReportId> { report: ReportId, reference: ReferenceId? }

// What became of each object in a frame with marks. It's a FrameResult with the excused reports, in
// the order that they were given. An ignored reference is neither a match nor a miss. It's a type
// of its own because another field in FrameResult would break the programs that take one apart.
pub data MarkedFrameResult<ReferenceId, ReportId> {
  matches: List<Match<ReferenceId, ReportId>>,
  misses: List<ReferenceId>,
  phantoms: List<ReportId>,
  excused: List<Excuse<ReferenceId, ReportId>>,
}

pub fn describe<ReferenceId: Key + Copy + Owned, ReportId: Key + Copy + Owned, Reference, Report>(
  references: [(ReferenceId, Reference)],
  reports: [(ReportId, Report)],
  options: [List<Option>],
  matching: Matching,
) -> FrameResult<ReferenceId, ReportId> {
  require matching.column_of.size == references.size, matching.row_of.size == reports.size

  spec is_distinct = input.has_distinct_ids(references) and input.has_distinct_ids(reports)

  claim result.matches.size == matching.size
  claim result.matches.size + result.misses.size == references.size
  claim result.matches.size + result.phantoms.size == reports.size
  claim if is_distinct { is_one_to_one(result.matches) }
  claim every found in result.matches {
    any row in 0..references.size {
      describes(found, row, references, reports, options, matching)
    }
  }

  claim every row, partner in matching.column_of {
    if partner is some(column) {
      any found in result.matches {
        found.reference == references[row].0 and found.report == reports[column].0
      }
    }
  }

  claim every index, row in paired_rows(matching.column_of) {
    describes(result.matches[index], row, references, reports, options, matching)
  }

  claim if is_distinct {
    every row, reference in references {
      result.misses.has(reference.0) == (matching.column_of[row] is none)
    }
  }

  claim if is_distinct {
    every column, report in reports {
      result.phantoms.has(report.0) == (matching.row_of[column] is none)
    }
  }

  claim if is_distinct {
    result.misses == unmatched_references(references, result.matches)
  }

  claim if is_distinct {
    result.phantoms == unmatched_reports(reports, result.matches)
  }

  var outcome = FrameResult<ReferenceId, ReportId> { matches: [], misses: [], phantoms: [] }
  for row, partner in matching.column_of {
    invariant outcome.matches.size == matching.column_of[..row].count(each => each is not none)
    invariant outcome.matches.size + outcome.misses.size == row

    invariant outcome.misses == ids_without_partner(references[..row], matching.column_of)
    invariant every found in outcome.matches {
      any done in 0..row {
        describes(found, done, references, reports, options, matching)
      }
    }

    invariant every done in 0..row {
      if matching.column_of[done] is some(column) {
        any found in outcome.matches {
          found.reference == references[done].0 and found.report == reports[column].0
        }
      }
    }

    if partner is some(column) {
      outcome.matches.push(Match {
        reference: references[row].0,
        report: reports[column].0,
        distance: cost_of(options[row], column),
      })
    } else {
      outcome.misses.push(references[row].0)
    }
  }

  for column, partner in matching.row_of {
    invariant outcome.phantoms.size + matching.row_of[..column].count(each => each is not none)
      == column
    invariant outcome.phantoms == ids_without_partner(reports[..column], matching.row_of)

    if partner is none { outcome.phantoms.push(reports[column].0) }
  }

  proof if is_distinct {
    prove every column, report in reports {
      has_report(outcome.matches, report.0) == (matching.row_of[column] is not none)
    }

    misses_are_unmatched(references, matching.column_of, outcome.matches)
    phantoms_are_unmatched(reports, matching.row_of, outcome.matches)
  }

  outcome
}

pub fn describe_excuses<ReferenceId: Key + Copy + Owned, ReportId: Key + Copy + Owned, Reference, Report>(
  references: [(ReferenceId, Reference)],
  reports: [(ReportId, Report)],
  marks: Marks,
  assigned: Matching,
) -> List<Excuse<ReferenceId, ReportId>> {
  spec is_valid = marks.fits(assigned) and assigned.has_shape(references.size, reports.size)

  claim if is_valid { result.size == marks.excuses_among(assigned, reports.size) }
  claim if is_valid {
    count_taken(result) == marks.taken_among(assigned, reports.size)
  }

  claim if is_valid {
    lists_excuses(result, reports.size, references, reports, marks, assigned)
  }

  var excused = List<Excuse<ReferenceId, ReportId>>()
  for column, partner in assigned.row_of {
    invariant if is_valid { excused.size == marks.excuses_among(assigned, column) }
    invariant if is_valid { count_taken(excused) == marks.taken_among(assigned, column) }
    invariant if is_valid {
      lists_excuses(excused, column, references, reports, marks, assigned)
    }

    if marks.is_excused(assigned, column) {
      excused.push(Excuse {
        report: reports[column].0,
        reference: partner.map(row => references[row].0),
      })
    }
  }

  excused
}

// Whether `frame` says what became of each of these objects, and names no others.
pub spec fn is_description<ReferenceId: Equal, ReportId: Equal, Reference, Report>(
  frame: FrameResult<ReferenceId, ReportId>,
  references: [(ReferenceId, Reference)],
  reports: [(ReportId, Report)],
  options: [List<Option>],
  matching: Matching,
) -> Bool {
  matching.has_shape(references.size, reports.size)
    and (every found in frame.matches {
      any row in 0..references.size {
        describes(found, row, references, reports, options, matching)
      }
    })
    and (every row, partner in matching.column_of {
      if partner is some(column) {
        has_match(frame.matches, references[row].0, reports[column].0)
      }
    })
    and (every row, reference in references {
      frame.misses.has(reference.0) == (matching.column_of[row] is none)
    })
    and (every column, report in reports {
      frame.phantoms.has(report.0) == (matching.row_of[column] is none)
    })
    and (every id in frame.misses {
      any reference in references { reference.0 == id }
    })
    and every id in frame.phantoms {
      any report in reports { report.0 == id }
    }
}

// Whether these are the excuses of the first columns.
pub spec fn lists_excuses<ReferenceId: Equal, ReportId: Equal, Reference, Report>(
  excused: [Excuse<ReferenceId, ReportId>],
  columns: Int,
  references: [(ReferenceId, Reference)],
  reports: [(ReportId, Report)],
  marks: Marks,
  assigned: Matching,
) -> Bool {
  (every excuse in excused {
    any column in 0..columns {
      marks.excuses(assigned, column)
        and is_excuse_of(excuse, column, references, reports, assigned)
    }
  })
    and every column in 0..columns {
      if marks.excuses(assigned, column) {
        any excuse in excused { is_excuse_of(excuse, column, references, reports, assigned) }
      }
    }
}

// Whether `excuse` names this column's report, and the reference that it was assigned to.
pub spec fn is_excuse_of<ReferenceId: Equal, ReportId: Equal, Reference, Report>(
  excuse: Excuse<ReferenceId, ReportId>,
  column: Int,
  references: [(ReferenceId, Reference)],
  reports: [(ReportId, Report)],
  assigned: Matching,
) -> Bool {
  reports.get(column) is some(report)
    and report.0 == excuse.report
    and if assigned.row_of.get(column) is some(some(row)) {
      row < references.size and excuse.reference is some(id) and id == references[row].0
    } else {
      excuse.reference is none
    }
}

pub spec fn has_excuse<ReferenceId: Equal, ReportId: Equal>(
  excused: [Excuse<ReferenceId, ReportId>],
  report: ReportId,
) -> Bool {
  any excuse in excused { excuse.report == report }
}

pub spec fn has_excuse_by<ReferenceId: Equal, ReportId: Equal>(
  excused: [Excuse<ReferenceId, ReportId>],
  reference: ReferenceId,
  report: ReportId,
) -> Bool {
  any excuse in excused {
    excuse.report == report and excuse.reference is some(id) and id == reference
  }
}

// Whether the reference has a match or excused a report, or the report went to some reference.
pub spec fn has_assigned_either<ReferenceId: Equal, ReportId: Equal>(
  matches: [Match<ReferenceId, ReportId>],
  excused: [Excuse<ReferenceId, ReportId>],
  reference: ReferenceId,
  report: ReportId,
) -> Bool {
  has_reference(matches, reference) or has_report(matches, report) or any excuse in excused {
    excuse.reference is some(id) and (id == reference or excuse.report == report)
  }
}

// How many of the excused reports went to a reference.
pub spec fn count_taken<ReferenceId: Equal, ReportId: Equal>(
  excused: [Excuse<ReferenceId, ReportId>],
) -> Int {
  excused.count(excuse => excuse.reference is not none)
}

pub spec fn has_match<ReferenceId: Equal, ReportId: Equal>(
  matches: [Match<ReferenceId, ReportId>],
  reference: ReferenceId,
  report: ReportId,
) -> Bool {
  any found in matches { found.reference == reference and found.report == report }
}

pub spec fn has_reference<ReferenceId: Equal, ReportId: Equal>(
  matches: [Match<ReferenceId, ReportId>],
  reference: ReferenceId,
) -> Bool {
  any found in matches { found.reference == reference }
}

pub spec fn has_report<ReferenceId: Equal, ReportId: Equal>(
  matches: [Match<ReferenceId, ReportId>],
  report: ReportId,
) -> Bool {
  any found in matches { found.report == report }
}

// The ids of the references that are in none of the matches, in order.
pub spec fn unmatched_references<ReferenceId: Equal, ReportId: Equal, Value>(
  references: [(ReferenceId, Value)],
  matches: [Match<ReferenceId, ReportId>],
) -> [ReferenceId] {
  references.map(object => object.0).filter(id => not has_reference(matches, id))
}

// The ids of the reports that are in none of the matches, in order.
pub spec fn unmatched_reports<ReferenceId: Equal, ReportId: Equal, Value>(
  reports: [(ReportId, Value)],
  matches: [Match<ReferenceId, ReportId>],
) -> [ReportId] {
  reports.map(object => object.0).filter(id => not has_report(matches, id))
}

// Whether no reference id and no reported id is in two of the matches.
pub spec fn is_one_to_one<ReferenceId: Equal, ReportId: Equal>(
  matches: [Match<ReferenceId, ReportId>],
) -> Bool {
  every later in 0..matches.size {
    every earlier in 0..later {
      matches[earlier].reference != matches[later].reference
        and matches[earlier].report != matches[later].report
    }
  }
}

// Whether `found` is the match that this row has.
pub spec fn describes<ReferenceId: Equal, ReportId: Equal, Reference, Report>(
  found: Match<ReferenceId, ReportId>,
  row: Int,
  references: [(ReferenceId, Reference)],
  reports: [(ReportId, Report)],
  options: [List<Option>],
  matching: Matching,
) -> Bool {
  matching.column_of.get(row) is some(some(column))
    and references.get(row)?.0 == found.reference
    and reports.get(column)?.0 == found.report
    and options.get(row) is some(nearby)
    and any option in nearby {
      option.column == column and identical(option.cost, found.distance)
    }
}
