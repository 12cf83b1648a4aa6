// Follows each track from one frame's matches to the next, and records what went wrong.
import ./assignment { cost_of }
import ./frame { Frame }
import ./matching { Matching }
import ./scores { Scores }
import ./swaps { Swap }
import ./timeline { Timeline }

type ReferenceTrack {
  // The report that it last matched, even if that has since moved on to another reference.
  last_report: Size? = none,
  // Whether it has been missed since that match.
  is_lost: Bool = false,
}

pub type History {
  pub readonly scores: Scores = Scores {},
  pub readonly timeline: Timeline = Timeline.new(),
  references: List<ReferenceTrack> = [],
}
  claim @scores.matches + @scores.misses == @scores.references
  claim @scores.matches + @scores.phantoms == @scores.reports

pub fn History.new() -> History { History {} }

// Makes room for this many reference tracks.
pub fn History.grow_to(edit self, references: Size) {
  @references.grow_to(references, ReferenceTrack {})
}

pub fn History.record(edit self, frame: Frame, matching: Matching, swaps: [Swap]) {
  proved require matching.has_shape(frame.references.size, frame.reports.size)

  claim @scores.matches == old @scores.matches + matching.size
  claim @scores.references == old @scores.references + frame.references.size
  claim @scores.reports == old @scores.reports + frame.reports.size

  for row, partner in matching.column_of {
    if partner is some(column) {
      @scores.total_distance += cost_of(frame.options[row], column)
      @record_match(frame.references[row], frame.reports[column])
    } else {
      @record_miss(frame.references[row])
    }
  }

  for swap in swaps {
    @timeline.add(@scores.frames, :swap(swap.first, swap.second))
  }

  @record_phantoms(frame, matching)

  @scores.frames += 1
  @scores.swaps += swaps.size
  @scores.references += frame.references.size
  @scores.reports += frame.reports.size
  @scores.matches += matching.size
  @scores.misses += frame.references.size - matching.size
  @scores.phantoms += frame.reports.size - matching.size
}

fn History.record_match(edit self, reference: Size, report: Size) {
  track = @references[reference]
  if track.is_lost {
    @scores.breaks += 1
    @timeline.add(@scores.frames, :rejoined(reference))
  }

  if track.last_report is some(former) and former != report {
    @scores.switches += 1
    @timeline.add(@scores.frames, :switch(reference, former, report))
  }

  @references[reference] = ReferenceTrack { last_report: report }
}

fn History.record_miss(edit self, reference: Size) {
  edit track = @references[reference]
  track.is_lost = track.last_report is not none
  @timeline.add_lasting(@scores.frames, :gap(reference))
}

fn History.record_phantoms(edit self, frame: Frame, matching: Matching) {
  for column, nearest in frame.nearest_rows() {
    if matching.row_of[column] is not none { continue }
    report = frame.reports[column]

    // A reference within the limit has some other match, or it would have matched this report.
    if nearest is some(row) {
      @scores.duplicates += 1
      @timeline.add_lasting(@scores.frames, :duplicate(report, frame.references[row]))
    } else {
      @timeline.add_lasting(@scores.frames, :phantom(report))
    }
  }
}
