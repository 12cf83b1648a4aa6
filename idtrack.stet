// Scores an object tracker against reference paths, one frame at a time.
//
// A reference is where an object really was, and a report is where the tracker said that one was.
// All the references or reports that have one id make up a track.

pub module

import ./scoring/assignment
import ./scoring/frame { Frame, number_tracks }
import ./scoring/history { History }
import ./scoring/input
import ./scoring/matching { Matching }
import ./scoring/scores
import ./scoring/swaps { SwapFinder }
import ./scoring/timeline
import ./scoring/whole_tracks { Overlaps }

pub type Scores = scores.Scores
pub type Event<ReferenceId, ReportId> = timeline.Event<ReferenceId, ReportId>
pub type EventKind<ReferenceId, ReportId> = timeline.EventKind<ReferenceId, ReportId>
pub type TrackPair<ReferenceId, ReportId> = whole_tracks.TrackPair<ReferenceId, ReportId>
pub type TrackPairing<ReferenceId, ReportId> = whole_tracks.TrackPairing<ReferenceId, ReportId>
pub type FrameError = input.FrameError
pub type InvalidDistance = input.InvalidDistance

// The limit for a match was negative or NaN.
pub data InvalidLimit { limit: F64 }

InvalidLimit is Shown {
  fn text(self) -> Text { "the limit for a match is {@limit}, and has to be 0 or more" }
}

pub data Match<ReferenceId, ReportId> { reference: ReferenceId, report: ReportId, distance: F64 }

// What became of each object in one frame. Matches and misses are in the order that the references
// were given, and phantoms in the order of the reports.
pub data FrameResult<ReferenceId, ReportId> {
  matches: List<Match<ReferenceId, ReportId>>,
  misses: List<ReferenceId>,
  phantoms: List<ReportId>,
}

// Scores one sequence of frames. Ids can be of any type that can be a Map's key.
pub type Scorer<ReferenceId: Key + Copy + Owned, ReportId: Key + Copy + Owned> {
  pub readonly limit: F64,
  // An id's position here is its track number, which is all that the scoring sees of it.
  reference_ids: Set<ReferenceId> = Set(),
  report_ids: Set<ReportId> = Set(),
  // Two tracks that have matched stay paired until either of them matches another.
  pairings: Matching = Matching.new(0, 0),
  swap_finder: SwapFinder = SwapFinder.new(),
  history: History = History.new(),
  overlaps: Overlaps = Overlaps.new(),
}

// A reference and a report can match if their distance is at most `limit`, which may be infinite.
pub fn Scorer.new(limit: F64) -> Scorer<ReferenceId, ReportId> fails InvalidLimit {
  if limit.is_nan() or limit < 0.0 { fail InvalidLimit { limit } }
  Scorer { limit }
}

// Scores the next frame. Each object is an id and a value, such as a point or a box.
//
// `distance` is called once for each reference with each report. It has to return 0 or more, and
// infinity means that the two can never match. If the call fails, the frame isn't counted.
pub fn Scorer.add_frame<ReferenceId, ReportId, Reference, Report, E>(
  edit self,
  references: [(ReferenceId, Reference)],
  reports: [(ReportId, Report)],
  distance: fn(Reference, Report) -> F64 fails E,
) -> ignorable FrameResult<ReferenceId, ReportId> fails FrameError | E {
  claim succeeds
    == (input.has_distinct_ids(references)
      and input.has_distinct_ids(reports)
      and references.all(
        reference => reports.all(report => distance(reference.1, report.1) >= 0.0)
      ))
  claim if fails { identical(self, old self) }
  claim if succeeds {
    result.matches.size + result.misses.size == references.size
      and result.matches.size + result.phantoms.size == reports.size
  }

  claim if succeeds {
    @scores().matches == (old self).scores().matches + result.matches.size
      and @scores().references == (old self).scores().references + references.size
      and @scores().reports == (old self).scores().reports + reports.size
  }

  claim if succeeds { is_one_to_one(result.matches) }
  claim if succeeds {
    every found in result.matches {
      found.distance <= @limit and any reference in references {
        any report in reports {
          found.reference == reference.0
            and found.report == report.0
            and identical(found.distance, distance(reference.1, report.1))
        }
      }
    }
  }

  // A match becomes a pairing, which lasts while neither side has a match, and is matched again
  // whenever it's within the limit.
  claim if succeeds {
    every found in result.matches { @is_paired(found.reference, found.report) }
  }

  claim if succeeds {
    every reference: ReferenceId {
      every report: ReportId {
        if (old self).is_paired(reference, report) and not @is_paired(reference, report) {
          any found in result.matches { found.reference == reference or found.report == report }
        }
      }
    }
  }

  claim if succeeds {
    every reference in references {
      every report in reports {
        if (old self).is_paired(reference.0, report.0)
            and input.is_within(distance(reference.1, report.1), @limit) {
          any found in result.matches {
            found.reference == reference.0 and found.report == report.0
          }
        }
      }
    }
  }

  if input.find_repeat(references) is some(index) { fail FrameError.repeated_reference(index) }
  if input.find_repeat(reports) is some(index) { fail FrameError.repeated_report(index) }
  options = input.measure(references, reports, @limit, distance)

  numbered = Frame {
    references: number_tracks(edit @reference_ids, references),
    reports: number_tracks(edit @report_ids, reports),
    options,
  }

  @pairings.grow_to(@reference_ids.size, @report_ids.size)
  @history.grow_to(@reference_ids.size)
  @overlaps.grow_to(@reference_ids.size)

  matching = numbered.match_objects(@pairings)
  @swap_finder.note_takeovers(numbered, matching, @pairings)
  numbered.update_pairings(matching, edit @pairings)
  @history.record(numbered, matching, @swap_finder.complete(numbered, @pairings))
  @overlaps.record(numbered)
  describe_frame(references, reports, numbered.options, matching)
}

// The totals for the frames so far.
pub fn Scorer.scores(self) -> Scores {
  claim result.matches + result.misses == result.references
  claim result.matches + result.phantoms == result.reports

  @history.scores
}

// Everything that has gone wrong so far, in order of its first frame.
pub fn Scorer.timeline(self) -> List<Event<ReferenceId, ReportId>> {
  @history.timeline.with_ids(@reference_ids, @report_ids)
}

// Finds the one-to-one pairing of whole tracks that shares the most frames. Each call solves that
// afresh, so make it after the last frame, or when you need it.
pub fn Scorer.pair_tracks(self) -> TrackPairing<ReferenceId, ReportId> {
  claim whole_tracks.is_one_to_one(result.pairs)

  TrackPairing {
    pairs: @overlaps.best_pairs(@reference_ids, @report_ids),
    references: @scores().references,
    reports: @scores().reports,
  }
}

// Whether these two have matched, and neither has matched another since.
pub fn Scorer.is_paired(self, reference: ReferenceId, report: ReportId) -> Bool {
  @reference_ids.position(reference) is some(row)
    and @report_ids.position(report) is some(column)
    and @pairings.column_of.get(row) is some(some(partner))
    and partner == column
}

fn describe_frame<ReferenceId: Key + Copy + Owned, ReportId: Key + Copy + Owned, Reference, Report>(
  references: [(ReferenceId, Reference)],
  reports: [(ReportId, Report)],
  options: [List<assignment.Option>],
  matching: Matching,
) -> FrameResult<ReferenceId, ReportId> {
  proved require matching.has_shape(references.size, reports.size)
  proved require input.has_distinct_ids(references), input.has_distinct_ids(reports)

  claim result.matches.size == matching.size
  claim result.matches.size + result.misses.size == references.size
  claim result.matches.size + result.phantoms.size == reports.size
  claim is_one_to_one(result.matches)
  claim every found in result.matches {
    any row in 0..references.size {
      describes(found, row, references, reports, options, matching)
    }
  }

  claim every row, partner in matching.column_of {
    if partner is some(column) {
      any found in result.matches {
        found.reference == references[row].0 and found.report == reports[column].0
      }
    }
  }

  var outcome = FrameResult<ReferenceId, ReportId> { matches: [], misses: [], phantoms: [] }
  for row, partner in matching.column_of {
    invariant outcome.matches.size == matching.column_of[..row].count(each => each is not none)
    invariant outcome.matches.size + outcome.misses.size == row
    invariant is_one_to_one(outcome.matches)
    invariant every found in outcome.matches {
      any done in 0..row {
        describes(found, done, references, reports, options, matching)
      }
    }

    invariant every done in 0..row {
      if matching.column_of[done] is some(column) {
        any found in outcome.matches {
          found.reference == references[done].0 and found.report == reports[column].0
        }
      }
    }

    if partner is some(column) {
      outcome.matches.push(Match {
        reference: references[row].0,
        report: reports[column].0,
        distance: assignment.cost_of(options[row], column),
      })
    } else {
      outcome.misses.push(references[row].0)
    }
  }

  for column, partner in matching.row_of {
    invariant outcome.phantoms.size + matching.row_of[..column].count(each => each is not none)
      == column

    if partner is none { outcome.phantoms.push(reports[column].0) }
  }

  outcome
}

// Whether no reference id and no reported id is in two of the matches.
pub spec fn is_one_to_one<ReferenceId: Equal, ReportId: Equal>(
  matches: [Match<ReferenceId, ReportId>],
) -> Bool {
  every later in 0..matches.size {
    every earlier in 0..later {
      matches[earlier].reference != matches[later].reference
        and matches[earlier].report != matches[later].report
    }
  }
}

// Whether `found` is the match that this row has.
spec fn describes<ReferenceId: Equal, ReportId: Equal, Reference, Report>(
  found: Match<ReferenceId, ReportId>,
  row: Int,
  references: [(ReferenceId, Reference)],
  reports: [(ReportId, Report)],
  options: [List<assignment.Option>],
  matching: Matching,
) -> Bool {
  matching.column_of.get(row) is some(some(column))
    and references.get(row)?.0 == found.reference
    and reports.get(column)?.0 == found.report
    and options.get(row) is some(nearby)
    and any option in nearby {
      option.column == column and identical(option.cost, found.distance)
    }
}
