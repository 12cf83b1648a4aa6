// The lemmas of `add_frame` and `record`. They carry what scoring/ proves about track numbers over
// to the caller's ids.
part of idtrack

// Whether `after` has all of the ids of `before`, with the same track numbers.
spec fn keeps_numbers<Id: Key + Copy + Owned>(before: Set<Id>, after: Set<Id>) -> Bool {
  before.size <= after.size
    and every index in 0..before.size { before.key_at(index) == after.key_at(index) }
}

// Whether `found` is the match of this row, in terms of the scorer's ids.
spec fn Scorer.names(
  self,
  found: Match<ReferenceId, ReportId>,
  frame: Frame,
  matching: Matching,
  row: Int,
) -> Bool {
  matching.column_of.get(row) is some(some(column))
    and frame.references.get(row) is some(reference)
    and frame.reports.get(column) is some(report)
    and @reference_ids.position(found.reference) == reference
    and @report_ids.position(found.report) == report
}

// Whether these are the frame's matches, in terms of the scorer's ids.
spec fn Scorer.names_all(
  self,
  matches: [Match<ReferenceId, ReportId>],
  frame: Frame,
  matching: Matching,
) -> Bool {
  (every found in matches {
    any row in 0..matching.column_of.size { @names(found, frame, matching, row) }
  })
    and every row, partner in matching.column_of {
      partner is none or any found in matches { @names(found, frame, matching, row) }
    }
}

proof fn pairings_come_from_matches<ReferenceId: Key + Copy + Owned, ReportId: Key + Copy + Owned>(
  before: Scorer<ReferenceId, ReportId>,
  after: Scorer<ReferenceId, ReportId>,
  frame: Frame,
  matching: Matching,
  matches: [Match<ReferenceId, ReportId>],
) {
  require keeps_numbers(before.reference_ids, after.reference_ids)
  require keeps_numbers(before.report_ids, after.report_ids)
  require frame.leads_to(matching, before.sequence.pairings, after.sequence.pairings)
  require after.names_all(matches, frame, matching)

  claim after.has_pairings_after(before, matches)
}

// Whether two of the frame's tracks are paired just when their objects' ids are.
spec fn Scorer.finds_pairings<ReferenceId, ReportId, Reference, Report>(
  self,
  frame: Frame,
  references: [(ReferenceId, Reference)],
  reports: [(ReportId, Report)],
) -> Bool {
  frame.references.size == references.size
    and frame.reports.size == reports.size
    and every row, reference in references {
      every column, report in reports {
        @sequence.pairings.has_pair(frame.references[row], frame.reports[column])
          == @is_paired(reference.0, report.0)
      }
    }
}

proof fn counts_agree<A: Exact, B: Exact>(xs: [A], f: fn(A) -> Bool, ys: [B], g: fn(B) -> Bool) {
  require xs.size == ys.size, every index, x in xs { f(x) == g(ys[index]) }

  claim xs.count(f) == ys.count(g)

  if xs.size > 0 { counts_agree(xs[..xs.size - 1], f, ys[..ys.size - 1], g) }
}

proof fn changes_are_counted<ReferenceId: Key + Copy + Owned, ReportId: Key + Copy + Owned>(
  before: Scorer<ReferenceId, ReportId>,
  after: Scorer<ReferenceId, ReportId>,
  frame: Frame,
  matching: Matching,
  matches: [Match<ReferenceId, ReportId>],
) {
  spec rows = paired_rows(matching.column_of)
  spec history = before.sequence.history

  require keeps_numbers(before.reference_ids, after.reference_ids)
  require keeps_numbers(before.report_ids, after.report_ids)
  require after.sequence.history.counts_changes(history, frame, matching, rows)
  require matches.size == rows.size
  require every index, row in rows { after.names(matches[index], frame, matching, row) }

  claim after.counts_changes(before, matches)

  counts_agree(
    matches,
    found => before.is_switch(found),
    rows,
    row => history.would_switch(row, frame, matching),
  )
  counts_agree(
    matches,
    found => before.is_lost(found.reference),
    rows,
    row => history.would_rejoin(row, frame),
  )
}

proof fn tracks_are_remembered<ReferenceId: Key + Copy + Owned, ReportId: Key + Copy + Owned>(
  before: Scorer<ReferenceId, ReportId>,
  after: Scorer<ReferenceId, ReportId>,
  frame: Frame,
  matching: Matching,
  described: FrameResult<ReferenceId, ReportId>,
) {
  require keeps_numbers(before.reference_ids, after.reference_ids)
  require keeps_numbers(before.report_ids, after.report_ids)
  require matching.has_shape(frame.references.size, frame.reports.size)
  require after.sequence.history.follows(
    before.sequence.history, frame, matching, frame.references.size,
  )
  require after.names_all(described.matches, frame, matching)
  require every reference: ReferenceId {
    described.misses.has(reference) == any row, track in frame.references {
      after.reference_ids.position(reference) == track and matching.column_of[row] is none
    }
  }

  claim after.remembers(before, described)
}

// Whether a frame's options are those of these distances.
internal spec fn is_measured(frame: Frame, distances: [List<F64>], limit: F64) -> Bool {
  distances.size == frame.options.size and every row, nearby in frame.options {
    distances[row].size == frame.reports.size <= 1 << 56
      and identical(nearby, input.within_limit(distances[row], limit))
  }
}

// What both calls know once they've measured these objects and assigned them.
spec fn Scorer.has_assigned<ReferenceId, ReportId, Reference, Report>(
  self,
  references: [(ReferenceId, Reference)],
  reports: [(ReportId, Report)],
  distances: [List<F64>],
  frame: Frame,
  matching: Matching,
) -> Bool {
  frame.is_valid()
    and @finds_pairings(frame, references, reports)
    and is_measured(frame, distances, @limit)
    and problem.is_allowed(matching, frame.options)
    and problem.is_maximal(matching, frame.options)
    and frame.keeps(@sequence.pairings, matching)
    and frame.has_most_matches(@sequence.pairings, matching)
}

// Whether each match is within the limit, and has the distance of its two objects.
spec fn have_distances<ReferenceId: Equal, ReportId: Equal, Reference, Report>(
  matches: [Match<ReferenceId, ReportId>],
  references: [(ReferenceId, Reference)],
  reports: [(ReportId, Report)],
  distances: [List<F64>],
  limit: F64,
) -> Bool {
  every found in matches {
    input.is_within(found.distance, limit) and any row, reference in references {
      any column, report in reports {
        found.reference == reference.0
          and found.report == report.0
          and distances.get(row)?.get(column) is some(distance)
          and identical(found.distance, distance)
      }
    }
  }
}

proof fn no_rival_has_more<ReferenceId: Key + Copy + Owned, ReportId: Key + Copy + Owned, Reference, Report>(
  before: Scorer<ReferenceId, ReportId>,
  references: [(ReferenceId, Reference)],
  reports: [(ReportId, Report)],
  distances: [List<F64>],
  frame: Frame,
  matching: Matching,
) {
  require before.has_assigned(references, reports, distances, frame, matching)

  claim before.allows_at_most(matching.size, references, reports, distances)
}

// All that `add_frame` claims about what is and isn't within the limit.
proof fn matches_respect_distances<ReferenceId: Key + Copy + Owned, ReportId: Key + Copy + Owned, Reference, Report>(
  before: Scorer<ReferenceId, ReportId>,
  references: [(ReferenceId, Reference)],
  reports: [(ReportId, Report)],
  distances: [List<F64>],
  frame: Frame,
  matching: Matching,
  described: FrameResult<ReferenceId, ReportId>,
) {
  require outcome.is_description(described, references, reports, frame.options, matching)
  require before.has_assigned(references, reports, distances, frame, matching)

  claim have_distances(described.matches, references, reports, distances, before.limit)
  claim every row, reference in references {
    every column, report in reports {
      if input.is_within(distances[row][column], before.limit) {
        not (described.misses.has(reference.0) and described.phantoms.has(report.0))
      }
    }
  }

  claim every row, reference in references {
    every column, report in reports {
      if before.is_paired(reference.0, report.0)
          and input.is_within(distances[row][column], before.limit) {
        outcome.has_match(described.matches, reference.0, report.0)
      }
    }
  }

  claim before.allows_at_most(matching.size, references, reports, distances)
  claim before.duplicates_among(references, [], described.phantoms, reports, distances)
    == frame.duplicates(matching, reports.size)

  no_rival_has_more(before, references, reports, distances, frame, matching)
  prove every column in 0..reports.size {
    is_near_any(frame.options, column)
      == any row in 0..distances.size { before.is_near(distances, row, column) }
  }
}
