// Gives one random sequence to two scorers in different ways, which mustn't change the answers.
import idtrack { Scorer, Scores }
import random
import ./helpers { Call, apart }
import ./shots { Objects, Shot, limit, pairs_of, random_shots, tangled_shots, with_marks }

test "where no distances tie, the order of a frame's lists changes no score" (seed: u64) {
  var plain = Scorer<Int, Int>.new(limit), reversed = Scorer<Int, Int>.new(limit)
  for shot in tangled_shots(seed, 500) {
    plain.add_frame(shot.references, shot.reports, apart)
    reversed.add_frame(shot.references.reversed(), shot.reports.reversed(), apart)
    expect reversed.scores() == plain.scores()
  }
}

test "marks don't change how a frame is assigned, even in a tie" (seed: u64) {
  var scorer = Scorer<Int, Int>.new(limit)
  for shot in with_marks(random_shots(seed), seed) {
    var unmarked = copy scorer
    expect shot.assigned(shot.add_to(edit scorer, :add_marked_frame))
      == pairs_of(Call.add_frame.add(edit unmarked, shot.references, shot.reports, apart))
  }
}

test "a frame with no marks is scored alike by either call" (seed: u64) {
  var rng = random.new(seed)
  var plain = Scorer<Int, Int>.new(limit), mixed = Scorer<Int, Int>.new(limit)
  for shot in random_shots(seed) {
    plain.add_frame(shot.references, shot.reports, apart)
    if rng.below(2) == 0 {
      mixed.add_frame(shot.references, shot.reports, apart)
    } else {
      expect shot.add_to(edit mixed, :add_marked_frame).excused.is_empty()
    }
  }

  expect_same_answers(mixed, plain)
}

// Sums of these don't tie as those of `apart` do, so long as no two objects are in one place.
fn squared_apart(a: F64, b: F64) -> F64 { (a - b) * (a - b) }

fn jiggled(objects: Objects, edit rng: random.Rng) -> Objects {
  objects.map(((id, place)) => (id, place + rng.float()))
}

test "where nothing ties, the answers are those without the ignored and the excused" (seed: u64) {
  var rng = random.new(seed)
  var marked = Scorer<Int, Int>.new(limit), plain = Scorer<Int, Int>.new(limit)
  for drawn in with_marks(random_shots(seed), seed) {
    shot = Shot {
      ..drawn,
      references: jiggled(drawn.references, edit rng),
      reports: jiggled(drawn.reports, edit rng),
    }

    frame = marked.add_marked_frame(
      shot.references, shot.reports, squared_apart, shot.ignored, shot.optional,
    )
    left = shot.without(frame.excused)
    expect plain.add_frame(left.references, left.reports, squared_apart).matches == frame.matches
  }

  expect_same_answers(marked, plain)
}

// Compares all but the counts of what `marked` left out.
fn expect_same_answers(marked: Scorer<Int, Int>, plain: Scorer<Int, Int>) {
  expect Scores { ..marked.scores(), ignored: 0, excused: 0 } == plain.scores()
  expect marked.rows() == plain.rows()
  expect marked.timeline() == plain.timeline()
  expect marked.pair_tracks() == plain.pair_tracks()
}
