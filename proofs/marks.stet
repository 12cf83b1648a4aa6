// Carries what's proved about the scored part of a frame over to the whole of it.
part of idtrack

spec fn are_picked<Id: Key + Copy + Owned, Value>(
  picked: [(Id, Size)],
  objects: [(Id, Value)],
  indexes: [Size],
) -> Bool {
  picked.size == indexes.size and every at, index in indexes {
    index < objects.size and picked[at].0 == objects[index].0 and picked[at].1 == index
  }
}

// Whether `described` has the matches, misses and phantoms of a whole frame's assignment.
spec fn describes_whole<ReferenceId: Key + Copy + Owned, ReportId: Key + Copy + Owned, Reference, Report>(
  described: FrameResult<ReferenceId, ReportId>,
  references: [(ReferenceId, Reference)],
  reports: [(ReportId, Report)],
  options: [List<Option>],
  marked: Marks,
  assigned: Matching,
) -> Bool {
  marked.fits(assigned)
    and assigned.has_shape(references.size, reports.size)
    and (every found in described.matches {
      any row in 0..references.size {
        not marked.is_ignored[row]
          and outcome.describes(found, row, references, reports, options, assigned)
      }
    })
    and (every row, reference in references {
      if assigned.column_of[row] is some(column) and not marked.is_ignored[row] {
        outcome.has_match(described.matches, reference.0, reports[column].0)
      }
    })
    and (every row, reference in references {
      described.misses.has(reference.0)
        == (assigned.column_of[row] is none and not marked.is_ignored[row])
    })
    and every column, report in reports {
      described.phantoms.has(report.0)
        == (assigned.row_of[column] is none and not marked.is_optional[column])
    }
}

proof fn whole_is_described<ReferenceId: Key + Copy + Owned, ReportId: Key + Copy + Owned, Reference, Report>(
  described: FrameResult<ReferenceId, ReportId>,
  references: [(ReferenceId, Reference)],
  reports: [(ReportId, Report)],
  whole: Frame,
  marked: Marks,
  assigned: Matching,
  scored: Scored,
  scored_references: [(ReferenceId, Size)],
  scored_reports: [(ReportId, Size)],
) {
  require input.has_distinct_ids(references), input.has_distinct_ids(reports)
  require marked.fits(assigned), assigned.has_shape(references.size, reports.size)
  require marked.leaves(scored, whole, assigned)
  require are_picked(scored_references, references, scored.rows)
  require are_picked(scored_reports, reports, scored.columns)
  require outcome.is_description(
    described, scored_references, scored_reports, scored.frame.options, scored.matching,
  )

  claim describes_whole(described, references, reports, whole.options, marked, assigned)
}

proof fn matches_are_measured<ReferenceId: Key + Copy + Owned, ReportId: Key + Copy + Owned, Reference, Report>(
  described: FrameResult<ReferenceId, ReportId>,
  references: [(ReferenceId, Reference)],
  reports: [(ReportId, Report)],
  distances: [List<F64>],
  limit: F64,
  whole: Frame,
  marked: Marks,
  assigned: Matching,
) {
  require whole.references.size == references.size, whole.reports.size == reports.size
  require is_measured(whole, distances, limit)
  require describes_whole(described, references, reports, whole.options, marked, assigned)

  claim every found in described.matches {
    input.is_within(found.distance, limit) and any row, reference in references {
      any column, report in reports {
        found.reference == reference.0
          and found.report == report.0
          and identical(found.distance, distances[row][column])
      }
    }
  }
}

proof fn near_objects_are_assigned<ReferenceId: Key + Copy + Owned, ReportId: Key + Copy + Owned, Reference, Report>(
  before: Scorer<ReferenceId, ReportId>,
  described: FrameResult<ReferenceId, ReportId>,
  excused: List<Excuse<ReferenceId, ReportId>>,
  references: [(ReferenceId, Reference)],
  reports: [(ReportId, Report)],
  distances: [List<F64>],
  whole: Frame,
  marked: Marks,
  assigned: Matching,
) {
  require whole.references.size == references.size, whole.reports.size == reports.size
  require is_measured(whole, distances, before.limit)
  require describes_whole(described, references, reports, whole.options, marked, assigned)
  require outcome.lists_excuses(excused, reports.size, references, reports, marked, assigned)
  require problem.is_allowed(assigned, whole.options), problem.is_maximal(assigned, whole.options)
  require whole.keeps(before.sequence.pairings, assigned)
  require before.finds_pairings(whole, references, reports)

  claim every excuse in excused {
    if excuse.reference is some(id) {
      any row, reference in references {
        any column, report in reports {
          marked.is_ignored[row]
            and id == reference.0
            and excuse.report == report.0
            and input.is_within(distances[row][column], before.limit)
        }
      }
    }
  }

  claim every row, reference in references {
    every column, report in reports {
      if input.is_within(distances[row][column], before.limit) {
        outcome.has_assigned_either(described.matches, excused, reference.0, report.0)
      }
    }
  }

  claim every row, reference in references {
    every column, report in reports {
      if before.is_paired(reference.0, report.0)
          and input.is_within(distances[row][column], before.limit) {
        if marked.is_ignored[row] {
          outcome.has_excuse_by(excused, reference.0, report.0)
        } else {
          outcome.has_match(described.matches, reference.0, report.0)
        }
      }
    }
  }
}

// Counting among some of the indexes gives the same number, if none of the others would count.
proof fn left_out_adds_nothing(
  indexes: [Size],
  among_left: fn(Int) -> Bool,
  size: Int,
  among_all: fn(Int) -> Bool,
) {
  require size >= 0, is_rising(indexes)
  require every at, index in indexes { index < size and among_left(at) == among_all(index) }
  require every index in 0..size {
    not among_all(index) or any kept in indexes { kept == index }
  }

  claim range_list(0, indexes.size).count(among_left) == range_list(0, size).count(among_all)

  if size > 0 {
    if indexes.size > 0 and indexes[indexes.size - 1] == size - 1 {
      left_out_adds_nothing(indexes[..indexes.size - 1], among_left, size - 1, among_all)
    } else {
      left_out_adds_nothing(indexes, among_left, size - 1, among_all)
    }
  }
}

proof fn partners_are_counted(partners: [Size?], size: Int) {
  require 0 <= size <= partners.size

  claim partners[..size].count(partner => partner is not none)
    == range_list(0, size).count(index => partners.get(index) is some(some(_)))
}

proof fn pairs_are_matches_or_excuses(
  marked: Marks,
  assigned: Matching,
  whole: Frame,
  scored: Scored,
) {
  spec size = assigned.row_of.size

  require marked.fits(assigned), marked.leaves(scored, whole, assigned)

  claim assigned.size == scored.matching.size + marked.taken_among(assigned, size)

  partners_are_counted(scored.matching.row_of, scored.columns.size)
  left_out_adds_nothing(
    scored.columns,
    at => scored.matching.row_of.get(at) is some(some(_)),
    size,
    column => not marked.excuses(assigned, column) and assigned.row_of.get(column) is some(some(_)),
  )
}

proof fn scored_duplicates_are_counted<ReferenceId: Key + Copy + Owned, ReportId: Key + Copy + Owned, Reference, Report>(
  scorer: Scorer<ReferenceId, ReportId>,
  references: [(ReferenceId, Reference)],
  ignored: [ReferenceId],
  phantoms: [ReportId],
  reports: [(ReportId, Report)],
  distances: [List<F64>],
  whole: Frame,
  marked: Marks,
  assigned: Matching,
  scored: Scored,
) {
  require marked.fits(assigned), assigned.has_shape(references.size, reports.size)
  require whole.references.size == references.size, whole.reports.size == reports.size
  require is_measured(whole, distances, scorer.limit), marked.leaves(scored, whole, assigned)
  require every row, reference in references { marked.is_ignored[row] == ignored.has(reference.0) }
  require every column, report in reports {
    phantoms.has(report.0) == (assigned.row_of[column] is none and not marked.is_optional[column])
  }

  claim scorer.duplicates_among(references, ignored, phantoms, reports, distances)
    == scored.frame.duplicates(scored.matching, scored.columns.size)

  prove every at, column in scored.columns {
    is_near_any(scored.frame.options, at) == any row, reference in references {
      not ignored.has(reference.0) and scorer.is_near(distances, row, column)
    }
  }

  left_out_adds_nothing(
    scored.columns,
    at => scored.matching.row_of.get(at) is some(none) and is_near_any(scored.frame.options, at),
    reports.size,
    column => {
      reports.get(column) is some(report)
        and phantoms.has(report.0)
        and any row, reference in references {
          not ignored.has(reference.0) and scorer.is_near(distances, row, column)
        }
    },
  )
}
