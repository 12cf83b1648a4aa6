// How well each reference was followed. Its coverage is its matches divided by the frames that
// listed it, whichever reports it matched.
import json { Json }

pub type Grade =
  // Its coverage is 4/5 or more.
  | mostly_tracked
  | partly_tracked
  // Its coverage is below 1/5.
  | mostly_lost

// A type that chooses its own text can only be written as JSON if it says so.
Grade is Json

Grade is Shown {
  fn text(self) -> Text {
    match self {
      :mostly_tracked => "mostly tracked"
      :partly_tracked => "partly tracked"
      :mostly_lost => "mostly lost"
    }
  }
}

// One reference's share of the scores so far.
pub data ReferenceRow<ReferenceId> {
  reference: ReferenceId,
  // The frames that listed it and didn't ignore it.
  frames: Size,
  matches: Size,
  misses: Size,
  switches: Size,
  breaks: Size,
  grade: Grade,
}

ReferenceRow<ReferenceId: Json> is Json

// There's no grade until a frame has listed the reference.
pub fn grade_of(matches: Size, frames: Size) -> Grade? {
  if frames == 0 { return none }
  if 5 * matches >= 4 * frames { return :mostly_tracked }
  if 5 * matches < frames { :mostly_lost } else { :partly_tracked }
}

// Whether a row has the grade that its matches and misses call for.
pub spec fn is_graded<ReferenceId>(row: ReferenceRow<ReferenceId>) -> Bool {
  row.matches + row.misses == row.frames > 0
    and (row.grade is :mostly_tracked) == (row.matches >= 4 * row.misses)
    and (row.grade is :mostly_lost) == (row.misses > 4 * row.matches)
}
