// Follows each track from one frame's matches to the next, and records what went wrong.
//
// A frame's objects are all counted in `count_objects`, and its events in `add_event`.
import ./coverage { Grade, ReferenceRow, grade_of, is_graded }
import ./frame { Frame }
import ./matching { Matching, paired_rows }
import ./problem { cost_of }
import ./scores { Scores, is_total_of }
import ./swaps { Swap }
import ./timeline { EventKind, Timeline, agrees_with }

type ReferenceTrack {
  // The report that it last matched, even if that has since moved on to another reference.
  last_report: Size? = none,
  // Whether it has been missed since that match.
  is_lost: Bool = false,
  frames: Size = 0,
  matches: Size = 0,
  switches: Size = 0,
  breaks: Size = 0,
} where matches <= frames

fn ReferenceTrack.grade(self) -> Grade? { grade_of(@matches, @frames) }

pub type History {
  pub readonly scores: Scores = Scores {},
  pub readonly timeline: Timeline = Timeline.new(),
  references: List<ReferenceTrack> = [],
}
  claim @scores.matches + @scores.misses == @scores.references
  claim @scores.matches + @scores.phantoms == @scores.reports
  claim agrees_with(@timeline.events, @scores)
  claim @references.sum(track => Int(track.frames)) == @scores.references
  claim @references.sum(track => Int(track.matches)) == @scores.matches
  claim @references.sum(track => Int(track.switches)) == @scores.switches
  claim @references.sum(track => Int(track.breaks)) == @scores.breaks
  claim @references.count(track => track.grade() == :mostly_tracked) == @scores.mostly_tracked
  claim @references.count(track => track.grade() == :partly_tracked) == @scores.partly_tracked
  claim @references.count(track => track.grade() == :mostly_lost) == @scores.mostly_lost

pub fn History.new() -> History { History {} }

// Makes room for this many reference tracks.
pub fn History.grow_to(edit self, references: Size) {
  claim identical(self, History { ..old self, references: @references })
  claim @references.size == max(references, old @references.size)
  claim every track: Size {
    @last_report(track) == (old self).last_report(track)
      and @is_lost(track) == (old self).is_lost(track)
  }

  @references.grow_to(references, ReferenceTrack {})
}

pub fn History.record(edit self, frame: Frame, matching: Matching, swaps: [Swap]) {
  require matching.column_of.size == frame.references.size

  claim @counts_frame(old self, frame, matching)
  claim @references.size == old @references.size
  claim if frame.fits(matching) { @follows(old self, frame, matching, frame.references.size) }
  claim if frame.fits(matching) {
    @counts_changes(old self, frame, matching, paired_rows(matching.column_of))
  }

  for row, partner in matching.column_of {
    invariant if frame.fits(matching) { @follows(old self, frame, matching, row) }
    invariant if frame.fits(matching) {
      @counts_changes(old self, frame, matching, paired_rows(matching.column_of[..row]))
    }

    if partner is some(column) {
      @follow_match(frame.references[row], frame.reports[column])
    } else {
      @follow_miss(frame.references[row])
    }
  }

  for swap in swaps { @add_event(:swap(swap.first, swap.second)) }
  if matching.size < matching.row_of.size { @add_phantom_events(frame, matching) }
  @count_objects(frame, matching)
}

// A row for each reference track, named by the id at its position.
pub fn History.rows<ReferenceId: Key + Copy + Owned>(
  self,
  ids: Set<ReferenceId>,
) -> List<ReferenceRow<ReferenceId>> {
  claim result.size == @references.size
  claim every number, row in result { row.reference == ids.key_at(number) and is_graded(row) }
  claim is_total_of(@scores, result)

  List.filled_by(@references.size, number => {
    track = @references[number]
    ReferenceRow {
      reference: ids.key_at(number),
      frames: track.frames,
      matches: track.matches,
      misses: track.frames - track.matches,
      switches: track.switches,
      breaks: track.breaks,
      grade: track.grade() else panic("a track begins with a frame that lists it"),
    }
  })
}

fn History.follow_match(edit self, reference: Size, report: Size) {
  if @references[reference].is_lost { @add_event(:rejoined(reference)) }
  if @references[reference].last_report is some(former) and former != report {
    @add_event(:switch(reference, former, report))
  }

  edit track = @references[reference]
  track.last_report = report
  track.is_lost = false
}

fn History.follow_miss(edit self, reference: Size) {
  @add_event(:gap(reference))
  edit track = @references[reference]
  track.is_lost = track.last_report is not none
}

fn History.add_phantom_events(edit self, frame: Frame, matching: Matching) {
  claim identical(self, History {
    ..old self,
    timeline: @timeline,
    scores: Scores { ..old @scores, duplicates: @scores.duplicates },
  })

  claim @scores.duplicates
    == old @scores.duplicates + frame.duplicates(matching, frame.reports.size)

  for column, nearest in frame.nearest_rows() {
    invariant @scores.duplicates == old @scores.duplicates + frame.duplicates(matching, column)

    if matching.row_of[column] is not none { continue }
    report = frame.reports[column]

    // A reference within the limit has some other match, or it would have matched this report.
    if nearest is some(row) {
      @add_event(:duplicate(report, frame.references[row]))
    } else {
      @add_event(:phantom(report))
    }
  }
}

// Puts an event in this frame's timeline, and counts it in the scores and its reference's row.
inline fn History.add_event(edit self, kind: EventKind<Size, Size>) {
  @timeline.add(@scores.frames, kind)
  match kind {
    :rejoined(reference) => {
      @references[reference].breaks += 1
      @scores.breaks += 1
    }
    :switch(reference, _, _) => {
      @references[reference].switches += 1
      @scores.switches += 1
    }
    :swap(_, _) => @scores.swaps += 1
    :duplicate(_, _) => @scores.duplicates += 1
    // The misses and the phantoms are counted as objects.
    :gap(_) | :phantom(_) => {}
  }
}

// Counts a frame and its objects, in the scores and the references' rows. That ends the frame.
fn History.count_objects(edit self, frame: Frame, matching: Matching) {
  require matching.column_of.size == frame.references.size

  claim @references.size == old @references.size
  claim every track: Size {
    @last_report(track) == (old self).last_report(track)
      and @is_lost(track) == (old self).is_lost(track)
  }

  for row, partner in matching.column_of {
    invariant @references.sum(track => Int(track.frames)) == @scores.references + row
    invariant @references.sum(track => Int(track.matches))
      == @scores.matches + matching.column_of[..row].count(held => held is not none)

    edit track = @references[frame.references[row]]
    former_grade = track.grade()
    track.frames += 1
    if partner is some(column) {
      track.matches += 1
      @scores.add_distance(cost_of(frame.options[row], column))
    }

    @scores.regrade(former_grade, track.grade())
  }

  @scores.frames += 1
  @scores.references += frame.references.size
  @scores.reports += frame.reports.size
  @scores.matches += matching.size
  @scores.misses += frame.references.size - matching.size
  @scores.phantoms += frame.reports.size - matching.size
  @scores.ignored += frame.ignored
  @scores.excused += frame.excused
}

pub spec fn History.last_report(self, reference: Int) -> Size? {
  @references.get(reference)?.last_report
}

pub spec fn History.is_lost(self, reference: Int) -> Bool {
  @references.get(reference) is some(track) and track.is_lost
}

pub spec fn History.has_tracks(self, references: Int, reports: Int) -> Bool {
  @references.size == references and every track in @references {
    if track.last_report is some(report) { report < reports }
  }
}

// The reported track that this row has matched.
pub spec fn report_of(row: Int, frame: Frame, matching: Matching) -> Size? {
  if matching.column_of.get(row) is some(some(column)) { frame.reports.get(column) } else { none }
}

// Whether the tracks of the first rows have moved on from `before`, and no other track has.
pub spec fn History.follows(
  self,
  before: History,
  frame: Frame,
  matching: Matching,
  rows: Int,
) -> Bool {
  (every row, track in frame.references {
    if row < rows {
      if report_of(row, frame, matching) is some(report) {
        @last_report(track) == report and not @is_lost(track)
      } else {
        @last_report(track) == before.last_report(track)
          and @is_lost(track) == (before.last_report(track) is not none)
      }
    }
  })
    and every track: Size {
      (any row, listed in frame.references { row < rows and listed == track })
        or (@last_report(track) == before.last_report(track)
          and @is_lost(track) == before.is_lost(track))
    }
}

pub spec fn History.would_switch(self, row: Int, frame: Frame, matching: Matching) -> Bool {
  frame.references.get(row) is some(track)
    and @last_report(track) is some(former)
    and report_of(row, frame, matching) != former
}

pub spec fn History.would_rejoin(self, row: Int, frame: Frame) -> Bool {
  frame.references.get(row) is some(track) and @is_lost(track)
}

// Whether the objects that have been counted since `before` are this frame's.
pub spec fn History.counts_frame(self, before: History, frame: Frame, matching: Matching) -> Bool {
  @scores.references == before.scores.references + frame.references.size
    and @scores.reports == before.scores.reports + frame.reports.size
    and @scores.matches == before.scores.matches + matching.size
    and @scores.duplicates
      == before.scores.duplicates + frame.duplicates(matching, frame.reports.size)
    and @scores.ignored == before.scores.ignored + frame.ignored
    and @scores.excused == before.scores.excused + frame.excused
}

// Whether the switches and breaks since `before` are those of these matched rows.
pub spec fn History.counts_changes(
  self,
  before: History,
  frame: Frame,
  matching: Matching,
  rows: [Int],
) -> Bool {
  @scores.switches
      == before.scores.switches + rows.count(row => before.would_switch(row, frame, matching))
    and @scores.breaks == before.scores.breaks + rows.count(row => before.would_rejoin(row, frame))
}
