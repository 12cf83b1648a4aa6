// Most tests put their objects on a line. References have names, and reports have numbers.
import idtrack { FrameResult, MarkedFrameResult, Scorer }

pub type LineScorer = Scorer<Text, Int>

pub fn apart(a: F64, b: F64) -> F64 { (a - b).abs() }

// Adds a frame that's written as "a@0 b@5 | 1@0.5", with references before the bar.
pub fn add(edit scorer: LineScorer, frame: Str) -> ignorable FrameResult<Text, Int> {
  (references, reports) = frame.cut('|')
  scorer.add_frame(objects(references), numbered(reports else panic("no bar")), apart)
}

// The same, where "(a@0)" is ignored and "[1@0]" is optional.
pub fn add_marked(edit scorer: LineScorer, frame: Str) -> ignorable MarkedFrameResult<Text, Int> {
  (references, reports) = frame.cut('|')
  scorer.add_marked_frame(
    objects(references),
    numbered(reports else panic("no bar")),
    apart,
    ignored: objects(words_that_start("(", frame)).map(object => object.0),
    optional: numbered(words_that_start("[", frame)).map(object => object.0),
  )
}

fn words_that_start(prefix: Str, text: Str) -> Text {
  text.words().filter(word => word.starts_with(prefix)).join(" ")
}

// A scorer with a limit of 1 that has been given these frames.
pub fn scored(frames: [Str]) -> LineScorer {
  var scorer = LineScorer.new(1.0)
  for frame in frames { add(edit scorer, frame) }
  scorer
}

pub fn scored_with_marks(frames: [Str]) -> LineScorer {
  var scorer = LineScorer.new(1.0)
  for frame in frames { add_marked(edit scorer, frame) }
  scorer
}

fn numbered(text: Str) -> List<(Int, F64)> {
  objects(text).map(((id, place)) => (id.to_int() else panic("not a number"), place))
}

const brackets = ascii_set("()[]")

fn objects(text: Str) -> List<(Text, F64)> {
  text.words().map(word => {
    (id, place) = word.trim_chars(brackets).cut('@')
    (Text(id), if place == "NaN" { F64.nan() } else { place?.to_float() else panic("no place") })
  })
}

// The matches of a frame, as in "a1 b2".
pub fn pairs(frame: FrameResult<Text, Int>) -> Text {
  frame.matches.map(found => "{found.reference}{found.report}").join(" ")
}

// All that a marked frame returned, in words.
pub fn told(frame: MarkedFrameResult<Text, Int>) -> Text {
  matches = frame.matches.map(found => "{found.reference} matches {found.report}")
  misses = frame.misses.map(reference => "{reference} is missed")
  phantoms = frame.phantoms.map(report => "{report} is a phantom")
  excused = frame.excused.map(excuse => "{excuse.reference else "nothing"} excuses {excuse.report}")
  (matches + misses + phantoms + excused).join(", ")
}

// The timeline of these frames, with a line for each event.
pub fn story(frames: [Str]) -> List<Text> { scored(frames).timeline().map(event => "{event}") }

pub fn marked_story(frames: [Str]) -> List<Text> {
  scored_with_marks(frames).timeline().map(event => "{event}")
}
