// Scores a tracker that follows two sheep as they walk past each other. It loses one as they cross,
// and then has them the wrong way around.
import idtrack { Scorer }

data Point { x: F64, y: F64 }

fn meters_apart(a: Point, b: Point) -> F64 { (a.x - b.x).hypot(a.y - b.y) }

// Where the sheep really were.
fn sheep_in(frame: Int) -> List<(Text, Point)> {
  [("Dolly", Point { x: F64(frame), y: 0.0 }), ("Shaun", Point { x: F64(6 - frame), y: 0.5 })]
}

// What the tracker reported in each frame, as an id, x and y.
const tracker_output: List<List<(Int, F64, F64)>> = [
  [(1, 0.1, 0.0), (2, 6.0, 0.4)],
  [(1, 1.2, 0.1), (2, 5.1, 0.5), (3, 1.0, 0.0)],
  [(1, 2.0, 0.1), (2, 3.9, 0.5), (3, 2.3, 0.0)],
  [(1, 3.0, 0.2)],
  [(1, 2.1, 0.5), (2, 4.0, 0.1)],
  [(1, 1.0, 0.4), (2, 5.2, 0.0), (4, 9.0, 9.0)],
  [(1, 0.0, 0.5), (2, 6.1, 0.0)],
]

fn percent(ratio: F64?) -> Text {
  if ratio is some(share) { "{(share * 100.0).to_fixed(1)}%" } else { "undefined" }
}

fn main() {
  var scorer = Scorer<Text, Int>.new(limit: 1.0)
  for frame, output in tracker_output {
    reports = output.map(((id, x, y)) => (id, Point { x, y }))
    scorer.add_frame(sheep_in(frame), reports, meters_apart)
  }

  for event in scorer.timeline() { Console.print("{event}") }

  scores = scorer.scores()
  Console.print("misses {scores.misses}, phantoms {scores.phantoms}, breaks {scores.breaks}")
  Console.print("switches {scores.switches}, swaps {scores.swaps}")

  tracks = scorer.pair_tracks()
  for pair in tracks.pairs {
    Console.print(
      "{pair.reference} is best paired with {pair.report}, for {pair.shared_frames} frames"
    )
  }

  Console.print("MOTA {percent(scores.accuracy())}, IDF1 {percent(tracks.f1())}")
}
