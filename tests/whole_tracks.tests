import graph
import idtrack { Scorer }
import random
import ./helpers { apart, scored }

// The pairs and the frames that they share, as in "a1:3 b2:1".
fn best_pairs(frames: [Str]) -> Text {
  pairs = scored(frames).pair_tracks().pairs
  pairs.map(pair => "{pair.reference}{pair.report}:{pair.shared_frames}").join(" ")
}

test "a reference is paired with the report that followed it longest" {
  frames = ["a@0 | 1@0", "a@0 | 2@0", "a@0 | 2@0 9@50", "a@0 | 2@0"]
  expect best_pairs(frames) == "a2:3"

  pairing = scored(frames).pair_tracks()
  expect pairing.shared_frames() == 3
  expect pairing.precision() == 0.6 and pairing.recall() == 0.75 and pairing.f1() == 6.0 / 9.0
}

test "the longest overlap gives way to a larger total" {
  crossed = "a@0 b@5 | 2@0 1@5"
  expect best_pairs(["a@0 | 1@0", "a@0 | 1@0", "a@0 | 1@0", crossed, crossed]) == "a2:2 b1:2"
}

test "one long pair beats two short ones" {
  expect best_pairs(["a@0 | 1@0", "a@0 | 1@0", "a@0 | 1@0", "a@0 b@5 | 2@0 1@5"]) == "a1:3"
}

test "one frame decides between two long overlaps" {
  frames = List.filled_by(2_001, frame => if frame < 1_000 { "a@0 | 1@0" } else { "a@0 | 2@0" })
  expect best_pairs(frames) == "a2:1001"
}

test "frames are shared by being within the limit, even without a match" {
  expect best_pairs(["a@0 | 1@0", "a@0 | 1@0 2@1", "a@0 | 2@1", "a@0 | 2@1"]) == "a2:3"
}

test "a tie goes by where a reference first appears, which isn't where it's ignored" {
  (first_frame, best, f1) = each(("b@5 |", "b1:1", 0.4), ("(b@5) |", "a1:1", 0.5))
  frames = [first_frame, "a@0 | 1@0", "b@0 | 1@0"]
  expect best_pairs(frames) == best
  expect scored(frames).pair_tracks().f1() == f1
}

test "tracks that never meet aren't paired" {
  expect best_pairs(["a@0 | 1@9"]) == ""
  expect scored(["a@0 | 1@9"]).pair_tracks().f1() == 0.0
  expect scored([]).pair_tracks().f1() is none
}

test "no pairing shares more frames when some tracks meet many others" (seed: u64) {
  var rng = random.new(seed), scorer = Scorer<Int, Int>.new(1.0)
  (tracks, most) = (60, 4)

  // A few tracks on each side meet most of the other side's, and the rest meet few.
  is_busy = List.filled_by(2 * tracks, _ => rng.below(12) == 0)
  var shortfalls = List<u32>()
  for reference in 0..tracks {
    for report in 0..tracks {
      percent_met = if is_busy[reference] or is_busy[tracks + report] { 80 } else { 3 }
      frames = if rng.below(100) < percent_met { 1 + rng.below(most) } else { 0 }
      for _ in 0..frames { scorer.add_frame([(reference, 0.0)], [(report, 0.0)], apart) }
      shortfalls.push(u32(most - frames))
    }
  }

  var best = 0
  for reference, partner in graph.min_cost_assignment(tracks, tracks, shortfalls) {
    if partner is some(report) { best += most - shortfalls[reference * tracks + report] }
  }

  pairing = scorer.pair_tracks()
  expect pairing.shared_frames() == best
  expect pairing.pairs.map(pair => pair.reference).is_sorted()
  for pair in pairing.pairs {
    expect pair.shared_frames == most - shortfalls[pair.reference * tracks + pair.report]
  }
}
