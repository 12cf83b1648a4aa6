// The totals for a sequence of frames, and the usual ratios of them. A ratio is none when it would
// divide by 0.
import ./coverage { Grade, ReferenceRow }

// This is 2^64, which is more than the number of matches, so a total in this unit can't overflow.
const huge_unit = 4_294_967_296.0 * 4_294_967_296.0

pub data Scores {
  frames: Size = 0,
  // An object counts once for each frame that it's in.
  references: Size = 0,
  reports: Size = 0,
  matches: Size = 0,
  // References that had no match.
  misses: Size = 0,
  // Reports that had no match.
  phantoms: Size = 0,
  // Those of the phantoms that were within the limit of a reference, which had another match.
  duplicates: Size = 0,
  // Times that a reference matched a different report from the one that it last matched.
  switches: Size = 0,
  // Times that two references exchanged their reports. Each is also two of the switches.
  swaps: Size = 0,
  // Times that a reference was matched, then missed, and then matched again.
  breaks: Size = 0,
  // The sum of the matches' distances, or infinity if that's too large for a float.
  total_distance: F64 = 0.0,
  // The same sum in units of 2^64. It's none while `total_distance` is finite.
  huge_total_distance: F64? = none,
  // References that were ignored, and reports that were excused. No other count includes them.
  ignored: Size = 0,
  excused: Size = 0,
  // References that have each grade now. Each counts once, however many frames have listed it.
  mostly_tracked: Size = 0,
  partly_tracked: Size = 0,
  mostly_lost: Size = 0,
}

// Moves a reference from one grade's count to another's. A new reference has no former grade.
internal fn Scores.regrade(edit self, former: Grade?, grade: Grade?) {
  @add_to_grade(former, -1)
  @add_to_grade(grade, 1)
}

fn Scores.add_to_grade(edit self, grade: Grade?, change: Int) {
  match grade {
    some(:mostly_tracked) => @mostly_tracked += change
    some(:partly_tracked) => @partly_tracked += change
    some(:mostly_lost) => @mostly_lost += change
    none => {}
  }
}

// Adds a match's distance to the total.
internal fn Scores.add_distance(edit self, distance: F64) {
  total = @total_distance + distance
  if not total.is_finite() {
    before = @huge_total_distance else (@total_distance / huge_unit)
    @huge_total_distance = before + distance / huge_unit
  }

  @total_distance = total
}

// MOTA: 1 less the misses, phantoms and switches per reference. It can be negative.
pub fn Scores.accuracy(self) -> F64? {
  ratio(F64(@references - @misses - @phantoms - @switches), @references)
}

// MOTP: the mean distance of a match.
pub fn Scores.mean_distance(self) -> F64? {
  huge_total = @huge_total_distance else return ratio(@total_distance, @matches)
  ratio(huge_total, @matches).map(mean => mean * huge_unit)
}

// The share of the reports that were matched.
pub fn Scores.precision(self) -> F64? { ratio(F64(@matches), @reports) }

// The share of the references that were matched.
pub fn Scores.recall(self) -> F64? { ratio(F64(@matches), @references) }

pub fn ratio(amount: F64, count: Int) -> F64? {
  if count == 0 { none } else { amount / F64(count) }
}

// Whether the rows' counts add up to the scores, and as many rows have each grade as they say.
pub spec fn is_total_of<ReferenceId>(scores: Scores, rows: [ReferenceRow<ReferenceId>]) -> Bool {
  rows.sum(row => Int(row.frames)) == scores.references
    and rows.sum(row => Int(row.matches)) == scores.matches
    and rows.sum(row => Int(row.misses)) == scores.misses
    and rows.sum(row => Int(row.switches)) == scores.switches
    and rows.sum(row => Int(row.breaks)) == scores.breaks
    and rows.count(row => row.grade is :mostly_tracked) == scores.mostly_tracked
    and rows.count(row => row.grade is :partly_tracked) == scores.partly_tracked
    and rows.count(row => row.grade is :mostly_lost) == scores.mostly_lost
}
