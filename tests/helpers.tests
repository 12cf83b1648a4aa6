// Most tests put their objects on a line. References have names, and reports have numbers.
import idtrack { MarkedFrameResult, Scorer }

pub type LineScorer = Scorer<Text, Int>

pub fn apart(a: F64, b: F64) -> F64 { (a - b).abs() }

// The two public calls that add a frame.
pub type Call = add_frame | add_marked_frame

// Makes this call. Only `add_marked_frame` can be given marks.
pub fn Call.add<ReferenceId: Key + Copy + Owned, ReportId: Key + Copy + Owned, E>(
  self,
  edit scorer: Scorer<ReferenceId, ReportId>,
  references: [(ReferenceId, F64)],
  reports: [(ReportId, F64)],
  distance: fn(F64, F64) -> F64 fails E,
  ignored: [ReferenceId] = [],
  optional: [ReportId] = [],
) -> ignorable MarkedFrameResult<ReferenceId, ReportId> {
  if self is :add_marked_frame {
    return scorer.add_marked_frame(references, reports, distance, ignored, optional)
  }

  expect ignored.is_empty() and optional.is_empty()
  frame = scorer.add_frame(references, reports, distance)
  MarkedFrameResult {
    matches: frame.matches,
    misses: frame.misses,
    phantoms: frame.phantoms,
    excused: [],
  }
}

// Adds a frame that's written as "a@0 (b@5) | 1@0.5 [2@9]". References come before the bar, b is
// ignored and 2 is optional. `call` is the one to use if the frame has no marks.
pub fn add(
  edit scorer: LineScorer,
  frame: Str,
  call: Call = :add_frame,
) -> ignorable MarkedFrameResult<Text, Int> {
  (references, reports) = frame.cut('|')
  ignored = objects(words_that_start("(", frame)).map(object => object.0)
  optional = numbered(words_that_start("[", frame)).map(object => object.0)
  chosen = if ignored.is_empty() and optional.is_empty() { call } else { Call.add_marked_frame }
  chosen.add(
    edit scorer,
    objects(references),
    numbered(reports else panic("no bar")),
    apart,
    ignored,
    optional,
  )
}

// A scorer with a limit of 1 that has been given these frames. The test is run with each call.
pub fn scored(frames: [Str]) -> LineScorer {
  call = each(Call.all)
  var scorer = LineScorer.new(1.0)
  for frame in frames { add(edit scorer, frame, call) }
  scorer
}

// The timeline of these frames, with a line for each event.
pub fn story(frames: [Str]) -> List<Text> { scored(frames).timeline().map(event => "{event}") }

// The matches of a frame, as in "a1 b2".
pub fn pairs(frame: MarkedFrameResult<Text, Int>) -> Text {
  frame.matches.map(found => "{found.reference}{found.report}").join(" ")
}

// All that a frame returned, in words.
pub fn told(frame: MarkedFrameResult<Text, Int>) -> Text {
  matches = frame.matches.map(found => "{found.reference} matches {found.report}")
  misses = frame.misses.map(reference => "{reference} is missed")
  phantoms = frame.phantoms.map(report => "{report} is a phantom")
  excused = frame.excused.map(excuse => "{excuse.reference else "nothing"} excuses {excuse.report}")
  (matches + misses + phantoms + excused).join(", ")
}

fn words_that_start(prefix: Str, text: Str) -> Text {
  text.words().filter(word => word.starts_with(prefix)).join(" ")
}

fn numbered(text: Str) -> List<(Int, F64)> {
  objects(text).map(((id, place)) => (id.to_int() else panic("not a number"), place))
}

const brackets = ascii_set("()[]")

fn objects(text: Str) -> List<(Text, F64)> {
  text.words().map(word => {
    (id, place) = word.trim_chars(brackets).cut('@')
    (Text(id), if place == "NaN" { F64.nan() } else { place?.to_float() else panic("no place") })
  })
}
