// Scores an object tracker against reference paths, one frame at a time.
//
// A reference is where an object really was, and a report is where the tracker said that one was.
// All the references or reports that have one id make up a track.
//
// This module deals in the caller's ids, and scoring/ does the work. AGENTS.md has a map of the
// files, and says where each kind of proof goes.

pub module

part marked_frame, proofs/ids, proofs/marked_frame, proofs/steps

import json { Json }
import ./scoring/coverage
import ./scoring/frame {
  Frame, add_new_tracks, are_known_or_lent, are_numbered, are_peeked, is_near_any, peek_at_tracks,
  with_new_ids,
}
import ./scoring/input
import ./scoring/marks { Marks, Trimmed, flags, is_rising }
import ./scoring/matching { Matching, paired_rows }
import ./scoring/outcome
import ./scoring/problem { Option }
import ./scoring/scores
import ./scoring/sequence { Sequence }
import ./scoring/timeline
import ./scoring/whole_tracks

pub type Match<ReferenceId, ReportId> = outcome.Match<ReferenceId, ReportId>
pub type FrameResult<ReferenceId, ReportId> = outcome.FrameResult<ReferenceId, ReportId>
pub type Excuse<ReferenceId, ReportId> = outcome.Excuse<ReferenceId, ReportId>
pub type MarkedFrameResult<ReferenceId, ReportId> = outcome.MarkedFrameResult<ReferenceId, ReportId>
pub type Scores = scores.Scores
pub type ReferenceRow<ReferenceId> = coverage.ReferenceRow<ReferenceId>
pub type Grade = coverage.Grade
pub type Event<ReferenceId, ReportId> = timeline.Event<ReferenceId, ReportId>
pub type EventKind<ReferenceId, ReportId> = timeline.EventKind<ReferenceId, ReportId>
pub type TrackPair<ReferenceId, ReportId> = whole_tracks.TrackPair<ReferenceId, ReportId>
pub type TrackPairing<ReferenceId, ReportId> = whole_tracks.TrackPairing<ReferenceId, ReportId>
pub type FrameError = input.FrameError
pub type InvalidDistance = input.InvalidDistance

// The limit for a match was negative or NaN.
pub data InvalidLimit { limit: F64 }

InvalidLimit is Json

InvalidLimit is Shown {
  fn text(self) -> Text { "the limit for a match is {@limit}, and has to be 0 or more" }
}

// Scores one sequence of frames. An id can be any Map key that can be copied and borrows nothing.
pub type Scorer<ReferenceId: Key + Copy + Owned, ReportId: Key + Copy + Owned> {
  pub readonly limit: F64,
  // An id's position here is its track number, which is all that the scoring sees of it. These
  // fields are internal so that proved.stet can compare two scorers.
  internal readonly reference_ids: Set<ReferenceId> = Set(),
  internal readonly report_ids: Set<ReportId> = Set(),
  internal readonly sequence: Sequence = Sequence.new(),
}
  // Nothing is remembered for a track that has no id yet, so a new id inherits nothing.
  claim @sequence.has_tracks(@reference_ids.size, @report_ids.size)

// A reference and a report can match if their distance is at most `limit`, which may be infinite.
pub fn Scorer.new(limit: F64) -> Scorer<ReferenceId, ReportId> fails InvalidLimit {
  claim succeeds == (limit >= 0.0)
  claim if succeeds {
    identical(result.limit, limit) and result.scores() == Scores {}
  }

  claim if succeeds {
    every reference: ReferenceId {
      every report: ReportId { not result.is_paired(reference, report) }
    }
  }

  claim if succeeds {
    every reference: ReferenceId {
      result.last_report(reference) is none and not result.is_lost(reference)
    }
  }

  if limit.is_nan() or limit < 0.0 { fail InvalidLimit { limit } }
  Scorer { limit }
}

// Scores the next frame. Each object is an id and a value, such as a point or a box.
//
// `distance` is called once for each reference with each report. It has to return 0 or more, and
// infinity means that the two can never match. If the call fails, the frame isn't counted.
pub fn Scorer.add_frame<ReferenceId, ReportId, Reference, Report, E>(
  edit self,
  references: [(ReferenceId, Reference)],
  reports: [(ReportId, Report)],
  distance: fn(Reference, Report) -> F64 fails E,
) -> ignorable FrameResult<ReferenceId, ReportId> fails FrameError | E {
  claim succeeds
    == (input.has_distinct_ids(references)
      and input.has_distinct_ids(reports)
      and references.all(
        reference => reports.all(report => distance(reference.1, report.1) >= 0.0)
      ))

  claim if fails { identical(self, old self) }
  claim identical(@limit, old @limit)
  claim if succeeds {
    result.matches.size + result.misses.size == references.size
      and result.matches.size + result.phantoms.size == reports.size
  }

  claim if succeeds {
    @scores().matches == (old self).scores().matches + result.matches.size
      and @scores().references == (old self).scores().references + references.size
      and @scores().reports == (old self).scores().reports + reports.size
      and @scores().ignored == (old self).scores().ignored
      and @scores().excused == (old self).scores().excused
  }

  // The misses and phantoms are the very objects that have no match, in the order given.
  claim if succeeds {
    result.misses == outcome.unmatched_references(references, result.matches)
      and result.phantoms == outcome.unmatched_reports(reports, result.matches)
  }

  // No miss is within the limit of a phantom.
  claim if succeeds {
    every reference in references {
      every report in reports {
        if input.is_within(distance(reference.1, report.1), @limit) {
          not (result.misses.has(reference.0) and result.phantoms.has(report.0))
        }
      }
    }
  }

  claim if succeeds { outcome.is_one_to_one(result.matches) }
  claim if succeeds {
    every found in result.matches {
      input.is_within(found.distance, @limit) and any reference in references {
        any report in reports {
          found.reference == reference.0
            and found.report == report.0
            and identical(found.distance, distance(reference.1, report.1))
        }
      }
    }
  }

  // A match becomes a pairing, and nothing else does. It ends when either side matches another.
  claim if succeeds { @has_pairings_after(old self, result.matches) }

  // A pairing is matched again whenever it's within the limit.
  claim if succeeds {
    every reference in references {
      every report in reports {
        if (old self).is_paired(reference.0, report.0)
            and input.is_within(distance(reference.1, report.1), @limit) {
          any found in result.matches {
            found.reference == reference.0 and found.report == report.0
          }
        }
      }
    }
  }

  // No other way to match these objects keeps those pairings and has more matches.
  spec distances =
    references.map(reference => reports.map(report => distance(reference.1, report.1)))
  claim if succeeds {
    (old self).allows_at_most(result.matches.size, references, reports, distances)
  }

  // A switch is a match with a report other than the reference's last, and a break is a match of a
  // reference that has been missed since its last.
  claim if succeeds { @counts_changes(old self, result.matches) }
  claim if succeeds { @remembers(old self, result) }

  // A duplicate is a phantom that's within the limit of some reference.
  claim if succeeds {
    @scores().duplicates
      == (old self).scores().duplicates
        + @duplicates_among(references, [], result.phantoms, reports, distances)
  }

  // The ids only serve to number the tracks. The proof about renaming rests on this.
  claim if succeeds { @is_next(old self, references, reports, distances) }

  options = input.check_and_measure(references, reports, @limit, distance)
  frame = @peek_at_frame(references, reports, options)
  matching = frame.match_objects(@sequence.pairings)
  spec peeked = frame
  described = @record(references, reports, frame, matching)

  proof matches_respect_distances(
    old self,
    references,
    reports,
    distances,
    peeked,
    matching,
    described,
  )
  described
}

// The frame in terms of track numbers. Its new ids aren't added until it's recorded, since an
// object that's left out mustn't use up a number. Those decide ties between whole tracks, and the
// order of what's returned.
fn Scorer.peek_at_frame<ReferenceId, ReportId, Reference, Report>(
  self,
  references: [(ReferenceId, Reference)],
  reports: [(ReportId, Report)],
  take options: List<List<Option>>,
) -> Frame {
  proved require input.has_distinct_ids(references), input.has_distinct_ids(reports)

  claim @is_peek(result, references, reports) and identical(result.options, old options)
  claim result.is_valid() and @finds_pairings(result, references, reports)

  Frame {
    references: peek_at_tracks(@reference_ids, references),
    reports: peek_at_tracks(@report_ids, reports),
    options,
  }
}

// Records a frame of these objects and its matches, and returns what became of each object. This is
// the only function that changes a scorer.
fn Scorer.record<ReferenceId, ReportId, Reference, Report>(
  edit self,
  references: [(ReferenceId, Reference)],
  reports: [(ReportId, Report)],
  take frame: Frame,
  matching: Matching,
) -> FrameResult<ReferenceId, ReportId> {
  proved require input.has_distinct_ids(references), input.has_distinct_ids(reports)
  proved require are_known_or_lent(references, frame.references, @reference_ids),
    are_known_or_lent(reports, frame.reports, @report_ids)

  claim identical(@limit, old @limit)
  claim outcome.is_description(result, references, reports, old frame.options, matching)
  claim outcome.is_one_to_one(result.matches) and result.matches.size == matching.size
  claim result.matches.size + result.misses.size == references.size
  claim result.matches.size + result.phantoms.size == reports.size
  claim result.misses == outcome.unmatched_references(references, result.matches)
  claim result.phantoms == outcome.unmatched_reports(reports, result.matches)
  claim @sequence.history.counts_frame(old @sequence.history, old frame, matching)
  claim @has_pairings_after(old self, result.matches)
  claim @counts_changes(old self, result.matches)
  claim @remembers(old self, result)
  claim @has_recorded(old self, references, reports, old frame, matching)

  add_new_tracks(edit @reference_ids, references, edit frame.references)
  add_new_tracks(edit @report_ids, reports, edit frame.reports)

  // Sequence.add's claims depend on this.
  prove @sequence.can_add(frame, @reference_ids.size, @report_ids.size)
  @sequence.add(frame, matching, @reference_ids.size, @report_ids.size)
  described = outcome.describe(references, reports, frame.options, matching)

  proof pairings_come_from_matches(old self, self, frame, matching, described.matches)
  proof changes_are_counted(old self, self, frame, matching, described.matches)
  proof tracks_are_remembered(old self, self, frame, matching, described)
  described
}

// The totals for the frames so far.
pub fn Scorer.scores(self) -> Scores {
  claim result.matches + result.misses == result.references
  claim result.matches + result.phantoms == result.reports

  @sequence.history.scores
}

// How well each reference has been followed so far, in the order that they first appeared. A frame
// that ignores a reference has no part in its row.
pub fn Scorer.rows(self) -> List<ReferenceRow<ReferenceId>> {
  claim result.map(row => row.reference) == @reference_ids.keys()
  claim every row in result { coverage.is_graded(row) }
  claim scores.is_total_of(@scores(), result)

  // A tracker gets no credit for a reference that it never found, or blame for one it never missed.
  claim every row in result {
    (row.matches > 0 or row.grade is :mostly_lost)
      and (row.misses > 0 or row.grade is :mostly_tracked)
  }

  @sequence.history.rows(@reference_ids)
}

// Everything that has gone wrong so far, in order of its first frame.
pub fn Scorer.timeline(self) -> List<Event<ReferenceId, ReportId>> {
  claim timeline.agrees_with(result, @scores())

  @sequence.history.timeline.with_ids(@reference_ids, @report_ids)
}

// Finds the one-to-one pairing of whole tracks that shares the most frames. Each call solves that
// afresh, so make it after the last frame, or when you need it.
pub fn Scorer.pair_tracks(self) -> TrackPairing<ReferenceId, ReportId> {
  claim whole_tracks.is_one_to_one(result.pairs)

  pairs = @sequence.overlaps.best_pairs(@report_ids.size)
  TrackPairing {
    pairs: whole_tracks.with_ids(pairs, @reference_ids, @report_ids),
    references: @scores().references,
    reports: @scores().reports,
  }
}

// Whether these two have matched, and neither has matched another since.
pub fn Scorer.is_paired(self, reference: ReferenceId, report: ReportId) -> Bool {
  @reference_ids.position(reference) is some(row)
    and @report_ids.position(report) is some(column)
    and @sequence.pairings.column_of.get(row) is some(some(partner))
    and partner == column
}

// Whether a frame could have these matches, which are indexes. They have to be one to one and
// within the limit, and include each pairing that's within the limit.
spec fn Scorer.allows<ReferenceId, ReportId, Reference, Report>(
  self,
  pairs: [(Size, Size)],
  references: [(ReferenceId, Reference)],
  reports: [(ReportId, Report)],
  distances: [List<F64>],
) -> Bool {
  problem.is_one_to_one(pairs)
    and (every pair in pairs { @is_near(distances, pair.0, pair.1) })
    and every row, reference in references {
      every column, report in reports {
        if @is_paired(reference.0, report.0) and @is_near(distances, row, column) {
          any pair in pairs { pair.0 == row and pair.1 == column }
        }
      }
    }
}

spec fn Scorer.allows_at_most<ReferenceId, ReportId, Reference, Report>(
  self,
  most: Int,
  references: [(ReferenceId, Reference)],
  reports: [(ReportId, Report)],
  distances: [List<F64>],
) -> Bool {
  every pairs: List<(Size, Size)> {
    if @allows(pairs, references, reports, distances) { pairs.size <= most }
  }
}

spec fn Scorer.is_near(self, distances: [List<F64>], row: Int, column: Int) -> Bool {
  distances.get(row)?.get(column) is some(distance) and input.is_within(distance, @limit)
}

// How many of the phantoms are within the limit of a reference that isn't ignored.
spec fn Scorer.duplicates_among<ReferenceId, ReportId, Reference, Report>(
  self,
  references: [(ReferenceId, Reference)],
  ignored: [ReferenceId],
  phantoms: [ReportId],
  reports: [(ReportId, Report)],
  distances: [List<F64>],
) -> Int {
  range_list(0, reports.size).count(column => {
    reports.get(column) is some(report)
      and phantoms.has(report.0)
      and any row, reference in references {
        not ignored.has(reference.0) and @is_near(distances, row, column)
      }
  })
}

// Whether the pairings are these matches, and those from `before` that share no track with them.
spec fn Scorer.has_pairings_after(
  self,
  before: Scorer<ReferenceId, ReportId>,
  matches: [Match<ReferenceId, ReportId>],
) -> Bool {
  every reference: ReferenceId {
    every report: ReportId {
      @is_paired(reference, report)
        == (outcome.has_match(matches, reference, report)
          or before.is_paired(reference, report)
            and not outcome.has_reference(matches, reference)
            and not outcome.has_report(matches, report))
    }
  }
}

// The report that a reference last matched, which `remembers` defines.
spec fn Scorer.last_report(self, reference: ReferenceId) -> ReportId? {
  track = try @sequence.history.last_report(try @reference_ids.position(reference))
  @report_ids.keys().get(track)
}

// Whether a reference has been missed since its last match, which `remembers` defines.
spec fn Scorer.is_lost(self, reference: ReferenceId) -> Bool {
  @reference_ids.position(reference) is some(track) and @sequence.history.is_lost(track)
}

// Whether the scorer knows each reference's last report and whether it's lost, after one more
// frame.
spec fn Scorer.remembers(
  self,
  before: Scorer<ReferenceId, ReportId>,
  frame: FrameResult<ReferenceId, ReportId>,
) -> Bool {
  (every found in frame.matches {
    @last_report(found.reference) == found.report and not @is_lost(found.reference)
  })
    and every reference: ReferenceId {
      if not outcome.has_reference(frame.matches, reference) {
        @last_report(reference) == before.last_report(reference)
          and @is_lost(reference)
            == if frame.misses.has(reference) {
              before.last_report(reference) is not none
            } else {
              before.is_lost(reference)
            }
      }
    }
}

spec fn Scorer.is_switch(self, found: Match<ReferenceId, ReportId>) -> Bool {
  @last_report(found.reference) is some(former) and former != found.report
}

// Whether the switches and breaks since `before` are those among these matches.
spec fn Scorer.counts_changes(
  self,
  before: Scorer<ReferenceId, ReportId>,
  matches: [Match<ReferenceId, ReportId>],
) -> Bool {
  @scores().switches == before.scores().switches + matches.count(found => before.is_switch(found))
    and @scores().breaks
      == before.scores().breaks + matches.count(found => before.is_lost(found.reference))
}
