// The lemmas of `add_marked_frame`. They carry what's proved about the trimmed frame that it
// records over to the whole frame that it was given.
part of idtrack

spec fn are_picked<Id: Key + Copy + Owned, Value>(
  picked: [(Id, Size)],
  objects: [(Id, Value)],
  indexes: [Size],
) -> Bool {
  picked.size == indexes.size and every at, index in indexes {
    index < objects.size and picked[at].0 == objects[index].0 and picked[at].1 == index
  }
}

// Whether the step's trimmed frame is what its marks leave of these objects.
spec fn Step.trims<ReferenceId, ReportId, Reference, Report>(
  self,
  references: [(ReferenceId, Reference)],
  reports: [(ReportId, Report)],
) -> Bool {
  @marks.fits(@assigned)
    and @assigned.has_shape(references.size, reports.size)
    and @marks.leaves(@trimmed, @frame, @assigned)
    and are_picked(@kept_references, references, @trimmed.rows)
    and are_picked(@kept_reports, reports, @trimmed.columns)
}

// Whether `described` has the matches, misses and phantoms of the whole frame's assignment.
spec fn Step.is_described<ReferenceId, ReportId, Reference, Report>(
  self,
  references: [(ReferenceId, Reference)],
  reports: [(ReportId, Report)],
  described: FrameResult<ReferenceId, ReportId>,
) -> Bool {
  @marks.fits(@assigned)
    and @assigned.has_shape(references.size, reports.size)
    and (every found in described.matches {
      any row in 0..references.size {
        not @marks.is_ignored[row]
          and outcome.describes(found, row, references, reports, @frame.options, @assigned)
      }
    })
    and (every row, reference in references {
      if @assigned.column_of[row] is some(column) and not @marks.is_ignored[row] {
        outcome.has_match(described.matches, reference.0, reports[column].0)
      }
    })
    and (every row, reference in references {
      described.misses.has(reference.0)
        == (@assigned.column_of[row] is none and not @marks.is_ignored[row])
    })
    and every column, report in reports {
      described.phantoms.has(report.0)
        == (@assigned.row_of[column] is none and not @marks.is_optional[column])
    }
}

// This needs no distances, so a user's claim can rest on it whatever their distance function does.
proof fn objects_are_accounted_for<ReferenceId: Key + Copy + Owned, ReportId: Key + Copy + Owned, Reference, Report>(
  step: Step<ReferenceId, ReportId>,
  references: [(ReferenceId, Reference)],
  reports: [(ReportId, Report)],
  ignored: [ReferenceId],
  described: FrameResult<ReferenceId, ReportId>,
) {
  require input.has_distinct_ids(references), input.has_distinct_ids(reports)
  require step.trims(references, reports), are_flags(step.marks.is_ignored, references, ignored)
  require outcome.is_description(
    described, step.kept_references, step.kept_reports, step.trimmed.frame.options,
    step.trimmed.matching,
  )

  claim step.is_described(references, reports, described)
  claim references.count(reference => ignored.has(reference.0))
    == step.marks.is_ignored.count(flag => flag)

  claim step.assigned.size
    == step.trimmed.matching.size + step.marks.taken_among(step.assigned, reports.size)

  counts_agree(
    references,
    reference => ignored.has(reference.0),
    step.marks.is_ignored,
    flag => flag,
  )
  pairs_are_matches_or_excuses(step.marks, step.frame, step.assigned, step.trimmed)
}

// All that `add_marked_frame` claims about what is and isn't within the limit.
proof fn step_respects_distances<ReferenceId: Key + Copy + Owned, ReportId: Key + Copy + Owned, Reference, Report>(
  step: Step<ReferenceId, ReportId>,
  before: Scorer<ReferenceId, ReportId>,
  references: [(ReferenceId, Reference)],
  reports: [(ReportId, Report)],
  ignored: [ReferenceId],
  distances: [List<F64>],
  described: FrameResult<ReferenceId, ReportId>,
) {
  spec frame = step.frame
  spec assigned = step.assigned

  require step.trims(references, reports), are_flags(step.marks.is_ignored, references, ignored)
  require step.is_described(references, reports, described)
  require outcome.lists_excuses(
    step.excused, reports.size, references, reports, step.marks, assigned,
  )
  require before.has_assigned(references, reports, distances, frame, assigned)

  claim have_distances(described.matches, references, reports, distances, before.limit)
  claim every excuse in step.excused {
    if excuse.reference is some(id) {
      any row, reference in references {
        any column, report in reports {
          step.marks.is_ignored[row]
            and id == reference.0
            and excuse.report == report.0
            and input.is_within(distances[row][column], before.limit)
        }
      }
    }
  }

  claim every row, reference in references {
    every column, report in reports {
      if input.is_within(distances[row][column], before.limit) {
        outcome.has_assigned_either(described.matches, step.excused, reference.0, report.0)
      }
    }
  }

  claim every row, reference in references {
    every column, report in reports {
      if before.is_paired(reference.0, report.0)
          and input.is_within(distances[row][column], before.limit) {
        if step.marks.is_ignored[row] {
          outcome.has_excuse_by(step.excused, reference.0, report.0)
        } else {
          outcome.has_match(described.matches, reference.0, report.0)
        }
      }
    }
  }

  claim before.allows_at_most(assigned.size, references, reports, distances)
  claim before.duplicates_among(references, ignored, described.phantoms, reports, distances)
    == step.trimmed.frame.duplicates(step.trimmed.matching, step.trimmed.columns.size)

  no_rival_has_more(before, references, reports, distances, frame, assigned)
  trimming_keeps_duplicates(step, before, references, reports, ignored, distances, described)
}

proof fn trimming_keeps_duplicates<ReferenceId: Key + Copy + Owned, ReportId: Key + Copy + Owned, Reference, Report>(
  step: Step<ReferenceId, ReportId>,
  scorer: Scorer<ReferenceId, ReportId>,
  references: [(ReferenceId, Reference)],
  reports: [(ReportId, Report)],
  ignored: [ReferenceId],
  distances: [List<F64>],
  described: FrameResult<ReferenceId, ReportId>,
) {
  spec trimmed = step.trimmed

  require step.trims(references, reports), are_flags(step.marks.is_ignored, references, ignored)
  require step.is_described(references, reports, described)
  require step.frame.references.size == references.size, step.frame.reports.size == reports.size
  require is_measured(step.frame, distances, scorer.limit)

  claim scorer.duplicates_among(references, ignored, described.phantoms, reports, distances)
    == trimmed.frame.duplicates(trimmed.matching, trimmed.columns.size)

  prove every at, column in trimmed.columns {
    is_near_any(trimmed.frame.options, at) == any row, reference in references {
      not ignored.has(reference.0) and scorer.is_near(distances, row, column)
    }
  }

  left_out_adds_nothing(
    trimmed.columns,
    at => trimmed.matching.row_of.get(at) is some(none) and is_near_any(trimmed.frame.options, at),
    reports.size,
    column => {
      reports.get(column) is some(report)
        and described.phantoms.has(report.0)
        and any row, reference in references {
          not ignored.has(reference.0) and scorer.is_near(distances, row, column)
        }
    },
  )
}

proof fn pairs_are_matches_or_excuses(
  marks: Marks,
  frame: Frame,
  assigned: Matching,
  trimmed: Trimmed,
) {
  spec size = assigned.row_of.size

  require marks.fits(assigned), marks.leaves(trimmed, frame, assigned)

  claim assigned.size == trimmed.matching.size + marks.taken_among(assigned, size)

  partners_are_counted(trimmed.matching.row_of, trimmed.columns.size)
  left_out_adds_nothing(
    trimmed.columns,
    at => trimmed.matching.row_of.get(at) is some(some(_)),
    size,
    column => not marks.excuses(assigned, column) and assigned.row_of.get(column) is some(some(_)),
  )
}

// Counting among some of the indexes gives the same number, if none of the others would count.
proof fn left_out_adds_nothing(
  indexes: [Size],
  among_left: fn(Int) -> Bool,
  size: Int,
  among_all: fn(Int) -> Bool,
) {
  require size >= 0, is_rising(indexes)
  require every at, index in indexes { index < size and among_left(at) == among_all(index) }
  require every index in 0..size {
    not among_all(index) or any kept in indexes { kept == index }
  }

  claim range_list(0, indexes.size).count(among_left) == range_list(0, size).count(among_all)

  if size > 0 {
    if indexes.size > 0 and indexes[indexes.size - 1] == size - 1 {
      left_out_adds_nothing(indexes[..indexes.size - 1], among_left, size - 1, among_all)
    } else {
      left_out_adds_nothing(indexes, among_left, size - 1, among_all)
    }
  }
}

proof fn partners_are_counted(partners: [Size?], size: Int) {
  require 0 <= size <= partners.size

  claim partners[..size].count(partner => partner is not none)
    == range_list(0, size).count(index => partners.get(index) is some(some(_)))
}
