import idtrack { Scorer }
import ./helpers { add, scored, story }
import ./shots { limit, tangled_shots }

const start = "a@0 b@5 | 1@0 2@5"
const swapped = "a@0 b@5 | 2@0 1@5"

fn swaps(frames: [Str]) -> Int { scored(frames).scores().swaps }

test "an exchange is two switches and one swap" {
  expect story([start, swapped, swapped]) == [
    "frame 1: a switches from 1 to 2",
    "frame 1: b switches from 2 to 1",
    "frame 1: a and b have swapped",
  ]

  scores = scored([start, swapped, swapped]).scores()
  expect scores.switches == 2 and scores.swaps == 1
}

test "exchanging back is another swap" { expect swaps([start, swapped, start]) == 2 }

test "an exchange is noticed when one of the two is hidden during it" {
  expect story([start, "a@0 b@5 | 2@0", "a@0 | 2@0", swapped]) == [
    "frame 1: a switches from 1 to 2",
    "frame 1: b is missed",
    "frame 3: b is found again",
    "frame 3: b switches from 2 to 1",
    "frame 3: a and b have swapped",
  ]
}

test "the two needn't ever be seen together with their new reports" {
  expect swaps([start, "a@0 | 2@0", "b@5 | 1@5"]) == 1
}

test "three that pass their reports around haven't swapped" {
  scores = scored(["a@0 b@5 c@9 | 1@0 2@5 3@9", "a@0 b@5 c@9 | 2@0 3@5 1@9"]).scores()
  expect scores.switches == 3 and scores.swaps == 0
}

test "it isn't a swap if the loser gets some other report first" {
  expect swaps([start, "a@0 b@5 | 2@0 3@5", swapped]) == 0
}

test "it isn't a swap if the taker has moved on" {
  expect swaps([start, "a@0 | 2@0", "a@0 b@5 | 3@0 1@5"]) == 0
}

test "two exchanges in one frame are both counted" {
  expect swaps(["a@0 b@3 c@6 d@9 | 1@0 2@3 3@6 4@9", "a@0 b@3 c@6 d@9 | 4@0 3@3 2@6 1@9"]) == 2
}

test "swaps in one frame follow that frame's list, and name the older reference first" {
  frames = ["d@9 b@3 c@6 a@0 | 1@0 2@3 3@6 4@9", "c@6 a@0 d@9 b@3 | 4@0 3@3 2@6 1@9"]
  expect story(frames)[4..] == ["frame 1: b and c have swapped", "frame 1: d and a have swapped"]
}

test "a third reference's match outranks coming back, whichever reference is listed first" {
  // a takes the report of b, who is hidden. Before b is back, a leaves that report to c, and then
  // gets it again by a swap with c.
  tangle = [start, "a@0 | 2@0", "a@0 c@9 | 3@0 2@9", "c@9 | 3@9"]
  frames = tangle.list() + [each(swapped, "b@5 a@0 | 2@0 1@5")]
  expect story(frames).filter(line => line.ends_with("swapped"))
    == ["frame 4: a and c have swapped"]

  scores = scored(frames).scores()
  expect scores.switches == 5 and scores.swaps == 1
}

test "it's a swap even if the taker left the report and came back" {
  expect swaps([start, "a@0 | 2@0", "a@0 | 3@0", "a@0 | 2@0", "b@5 | 1@5"]) == 1
}

test "it isn't a swap if a third reference had already ended one of the two pairings" {
  scores = scored([start, each("c@9 | 1@9", "c@9 | 2@9"), swapped]).scores()
  expect scores.switches == 2 and scores.swaps == 0
}

test "it isn't a swap if the report that was given up goes to a third reference first" {
  frames = [start, "a@0 | 2@0", "a@0 c@9 | 2@0 1@9", swapped]
  expect story(frames) == ["frame 1: a switches from 1 to 2", "frame 3: b switches from 2 to 1"]

  scores = scored(frames).scores()
  expect scores.switches == 2 and scores.swaps == 0
}

test "a third reference's match counts in the very frame of the taking" {
  scores = scored([start, each("a@0 c@9 | 2@0 1@9", "c@9 a@0 | 2@0 1@9"), swapped]).scores()
  expect scores.switches == 2 and scores.swaps == 0
}

test "it isn't a swap if the taker gets the report back from a third reference" {
  scores = scored([start, "a@0 | 2@0", "c@9 | 2@9", swapped]).scores()
  expect scores.switches == 2 and scores.swaps == 0
}

test "an excuse, a phantom or the taker's own match of a report doesn't stop a swap" {
  (between, switches) = each(("a@0 (c@9) | 2@0 1@9", 2), ("a@0 | 2@0 1@9", 2), ("a@0 | 1@0", 4))
  frames = [start, "a@0 | 2@0", between, swapped]
  expect story(frames).filter(line => line.ends_with("swapped"))
    == ["frame 3: a and b have swapped"]

  scores = scored(frames).scores()
  expect scores.switches == switches and scores.swaps == 1
}

test "an optional report stops a swap if a third reference matches it, and not if it's excused" {
  matched = scored([start, "a@0 | 2@0", "a@0 c@9 | 2@0 [1@9]", swapped]).scores()
  expect matched.switches == 2 and matched.swaps == 0

  excused = scored([start, "a@0 | 2@0", "a@0 | 2@0 [1@9]", swapped])
  expect excused.scores().switches == 2 and excused.scores().swaps == 1
  expect excused.timeline().map(event => "{event}").last() == "frame 3: a and b have swapped"
}

test "a scorer that's copied in the middle of an exchange shares nothing with its copy" {
  var original = scored([start, "a@0 | 2@0"])
  var copied = copy original
  add(edit copied, "c@9 | 1@9")
  add(edit original, swapped)
  add(edit copied, swapped)

  counts = [original.scores(), copied.scores()].map(
    scores => (scores.frames, scores.switches, scores.swaps)
  )
  expect counts == [(3, 2, 1), (4, 2, 0)]
}

test "no reference is in two swaps in one frame" (seed: u64) {
  var scorer = Scorer<Int, Int>.new(limit)
  for shot in tangled_shots(seed, 500) { shot.add_to(edit scorer, :add_marked_frame) }

  var swappers = Set<(Size, Int)>()
  for event in scorer.timeline() {
    :swap(first, second) = event.kind else continue
    expect swappers.add((event.first_frame, first)) and swappers.add((event.first_frame, second))
  }
}
