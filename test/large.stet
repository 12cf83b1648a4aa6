// Times the scorer on large sequences, and checks the scores that each one should get.
import idtrack { Scorer }
import random

data Point { x: F64, y: F64 }

fn apart(a: Point, b: Point) -> F64 {
  ((a.x - b.x) * (a.x - b.x) + (a.y - b.y) * (a.y - b.y)).sqrt()
}

fn scatter(edit rng: random.Rng, count: Size, first_id: Int) -> List<(Int, Point)> {
  List.filled_by(count, index => (first_id + index, Point { x: rng.float(), y: rng.float() }))
}

// Objects drift on a grid. The tracker follows them all, but gives each a new id every 100 frames.
fn long_sequence(objects: Size, frames: Size) -> Bool {
  var scorer = Scorer<Int, Int>.new(1.0), rng = random.new(1)
  for frame in 0..frames {
    references = List.filled_by(objects, id => {
      (id, Point { x: F64(id % 40) * 3.0 + rng.float(), y: F64(id / 40) * 3.0 + rng.float() })
    })

    reports = references.map(((id, point)) => (frame / 100 * objects + id, point))
    scorer.add_frame(references, reports, apart)
  }

  switches = objects * (frames / 100 - 1)
  scorer.scores().switches == switches
    and scorer.timeline().size == switches
    and scorer.pair_tracks().shared_frames() == objects * 100
}

// A herd on a grid, of which a different third is ignored in each frame. The tracker follows them
// all, and has a spare report beside each one, which is optional.
fn marked_herd(objects: Size, frames: Size) -> Bool {
  var scorer = Scorer<Int, Int>.new(1.0)
  herd = List.filled_by(objects, id => (id, Point { x: F64(id % 40) * 3.0, y: F64(id / 40) * 3.0 }))
  spares = herd.map(((id, point)) => (objects + id, Point { ..point, x: point.x + 0.5 }))
  reports = spares + herd
  optional = spares.map(spare => spare.0)
  for frame in 0..frames {
    ignored = herd.map(animal => animal.0).filter(id => id % 3 == frame % 3)
    scorer.add_marked_frame(herd, reports, apart, ignored, optional)
  }

  scores = scorer.scores()
  scores.ignored == frames * objects / 3
    and scores.excused == frames * objects + scores.ignored
    and scorer.timeline().is_empty()
    and scorer.pair_tracks().f1() == 1.0
}

// Every pair is within the limit, and all but one in `scored_every` references are ignored.
fn marked_crowd(objects: Size, scored_every: Size) -> Bool {
  var scorer = Scorer<Int, Int>.new(F64.infinity()), rng = random.new(2)
  references = scatter(edit rng, objects, 0)
  reports = scatter(edit rng, 2 * objects, 0)
  scorer.add_marked_frame(
    references,
    reports,
    apart,
    ignored: references.map(object => object.0).filter(id => id % scored_every != 0),
    optional: reports.map(object => object.0),
  )

  scores = scorer.scores()
  scores.matches == objects / scored_every
    and scores.excused == 2 * objects - scores.matches
    and scores.accuracy() == 1.0
}

// In each frame, every report is new and every pair is within the limit.
fn crowd(references: Size, reports: Size, frames: Size, distance: fn(Point, Point) -> F64) -> Bool {
  var scorer = Scorer<Int, Int>.new(F64.infinity()), rng = random.new(2)
  for frame in 0..frames {
    scorer.add_frame(
      scatter(edit rng, references, 0),
      scatter(edit rng, reports, frame * reports),
      distance,
    )
  }

  scorer.scores().matches == frames * min(references, reports)
    and scorer.pair_tracks().shared_frames() == min(references, frames * reports)
}

// Each reference lives for 10 frames, and each report follows the end of one and the start of the
// next, so that all the tracks compete in one long chain.
fn chain(tracks: Size) -> Bool {
  var scorer = Scorer<Int, Int>.new(1.0)
  for frame in 0..tracks * 10 {
    scorer.add_frame([(frame / 10, 0.0)], [((frame + 5) / 10, 0.0)], (a, b) => (a - b).abs())
  }

  scorer.pair_tracks().shared_frames() == tracks * 5
}

// Each reference lives for 10 frames, beside nine others, and is matched in the first 0 to 9 of
// them. The scores are read after every frame.
fn passers_by(tracks: Size) -> Bool {
  var scorer = Scorer<Int, Int>.new(1.0)
  for frame in 0..tracks + 9 {
    first = max(frame - 9, 0)
    seen = min(frame + 1, tracks)
    references = List.filled_by(seen - first, index => (first + index, F64(first + index) * 3.0))
    reports = references.filter(((id, _)) => frame - id < id % 10)
    scorer.add_frame(references, reports, (a, b) => (a - b).abs())

    so_far = scorer.scores()
    if so_far.mostly_tracked + so_far.partly_tracked + so_far.mostly_lost != seen { return false }
  }

  scores = scorer.scores()
  rows = scorer.rows()
  scores.mostly_tracked == tracks / 5
    and scores.mostly_lost == tracks / 5
    and rows.size == tracks
    and rows.all(row => row.frames == 10 and row.matches == row.reference % 10)
}

data WrongScores { name: Text }

fn timed<E>(name: Str, run: fn() -> Bool fails E) {
  start = Clock.monotonic()
  if not run() { fail WrongScores { name } }
  Console.print("{name}: {Clock.monotonic() - start}")
}

fn main() {
  timed("100 objects, 20,000 frames", () => long_sequence(100, 20_000))
  timed("1,000 objects, 1,000 frames", () => long_sequence(1_000, 1_000))
  timed("a chain of 100,000 tracks", () => chain(100_000))
  timed("1,000,000 tracks, with the scores read after each frame", () => passers_by(1_000_000))
  timed("1,000 by 1,000, all within the limit", () => crowd(1_000, 1_000, 1, apart))
  timed("1,000 by 1,000, all tied", () => crowd(1_000, 1_000, 1, (_, _) => 1.0))
  timed("1,000 by 2,000, all within the limit", () => crowd(1_000, 2_000, 1, apart))
  timed("2,000 by 1,000, all within the limit", () => crowd(2_000, 1_000, 1, apart))
  timed("3 marked objects, 1,000,000 frames", () => marked_herd(3, 1_000_000))
  timed("999 marked objects, 300 frames", () => marked_herd(999, 300))
  timed("1,000 by 2,000, half ignored", () => marked_crowd(1_000, 2))
  timed("1,000 by 2,000, nearly all ignored", () => marked_crowd(1_000, 100))
}
