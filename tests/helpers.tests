// Most tests put their objects on a line. References have names, and reports have numbers.
import idtrack { FrameResult, Scorer }

pub type LineScorer = Scorer<Text, Int>

pub fn apart(a: F64, b: F64) -> F64 { (a - b).abs() }

// Adds a frame that's written as "a@0 b@5 | 1@0.5", with references before the bar.
pub fn add(edit scorer: LineScorer, frame: Str) -> ignorable FrameResult<Text, Int> {
  (references, reports) = frame.cut('|')
  numbered = objects(reports else panic("no bar"))
    .map(((id, place)) => (id.to_int() else panic("not a number"), place))

  scorer.add_frame(objects(references), numbered, apart)
}

// A scorer with a limit of 1 that has been given these frames.
pub fn scored(frames: [Str]) -> LineScorer {
  var scorer = LineScorer.new(1.0)
  for frame in frames { add(edit scorer, frame) }
  scorer
}

fn objects(text: Str) -> List<(Text, F64)> {
  text.words().map(word => {
    (id, place) = word.cut('@')
    (Text(id), place?.to_float() else panic("no place"))
  })
}

// The matches of a frame, as in "a1 b2".
pub fn pairs(frame: FrameResult<Text, Int>) -> Text {
  frame.matches.map(found => "{found.reference}{found.report}").join(" ")
}

// The timeline of these frames, with a line for each event.
pub fn story(frames: [Str]) -> List<Text> { scored(frames).timeline().map(event => "{event}") }
