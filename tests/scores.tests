import idtrack { FrameError, Scores }
import ./helpers { LineScorer, add, apart, scored }

test "the totals and ratios of a short sequence" {
  scores = scored([
    "a@0 b@10 | 1@0.5 2@10",
    "a@0 b@10 | 1@0.25 7@50 8@60",
    "a@0 b@10 | 1@0 3@10.5",
    "a@0 b@10 | 9@70 8@60 7@50",
  ]).scores()

  expect scores == Scores {
    frames: 4,
    references: 8,
    reports: 10,
    matches: 5,
    misses: 3,
    phantoms: 5,
    switches: 1,
    breaks: 1,
    total_distance: 1.25,
    partly_tracked: 2,
  }

  expect scores.accuracy() == -0.125 and scores.mean_distance() == 0.25
  expect scores.precision() == 0.5 and scores.recall() == 0.625
}

test "a ratio of nothing is none" {
  scores = scored(["|"]).scores()
  expect scores == Scores { frames: 1 }
  expect scores.accuracy() is none and scores.mean_distance() is none
  expect scores.precision() is none and scores.recall() is none
}

test "each change of report is a switch, even a change back" {
  expect scored(["a@0 | 1@0", "a@0 | 2@0", "a@0 | 2@0", "a@0 | 1@0"]).scores().switches == 2
}

test "a switch is noticed across a gap" {
  expect scored(["a@0 | 1@0", each("|", "a@0 |"), "a@0 | 2@0"]).scores().switches == 1
}

test "a report that's lent to another reference and comes back isn't a switch" {
  expect scored(["a@0 | 1@0", "b@5 | 1@5", "a@0 | 1@0"]).scores().switches == 0
}

test "a break needs a match on each side of a miss" {
  expect scored(["a@0 | 1@0", "a@0 |", "|", "a@0 |", "a@0 | 1@0", "a@0 | 1@0"]).scores().breaks == 1
  expect scored(["a@0 |", "a@0 | 1@0", "a@0 |"]).scores().breaks == 0
  expect scored(["a@0 | 1@0", "|", "a@0 | 1@0"]).scores().breaks == 0
}

test "a frame that's refused isn't counted" {
  var scorer = scored(["a@0 | 1@0"])
  before = scorer.scores()
  expect add(edit scorer, "a@0 | 2@0 2@9") fails FrameError.repeated_report(1)
  expect scorer.scores() == before and scorer.is_paired("a", 1)
}

test "the mean distance is right even if the total is too large for a float" {
  far = each(1e308, F64.max_value())
  var scorer = LineScorer.new(F64.infinity())
  for _ in 0..2 { scorer.add_frame([("a", 0.0)], [(1, far)], apart) }
  expect scorer.scores().total_distance == F64.infinity()
  expect scorer.scores().mean_distance() == far
}

fn mean_of(distances: [F64]) -> F64? {
  var scorer = LineScorer.new(F64.infinity())
  for distance in distances { scorer.add_frame([("a", 0.0)], [(1, distance)], apart) }
  scorer.scores().mean_distance()
}

test "the mean distance is the same in any unit that's a power of 2" (distances: List<u8>) {
  unit = 2.0.powi(each(-1000, 0, 1010, 1016))
  expect mean_of(distances.map(distance => F64(distance) * unit))
    == mean_of(distances.map(distance => F64(distance))).map(mean => mean * unit)
}

test "the mean distance lies between the least and the greatest" (drawn: List<F64>, copies: u8) {
  extreme = each(5e-324, F64.max_value())
  distances =
    drawn.filter(x => x.is_finite()).map(x => x.abs()) + List.filled(Int(copies) + 1, extreme)
  mean = mean_of(distances) else panic("there's a match")
  expect mean.is_finite()
  expect distances.any(distance => distance * (1.0 - 1e-12) <= mean)
  expect distances.any(distance => distance * (1.0 + 1e-12) >= mean)
}
