import idtrack { Event }
import ./helpers { add, scored, story }

test "perfect tracking has no events" {
  expect story(["a@0 b@5 | 1@0 2@5", "b@6 a@1 | 1@1 2@6"]).is_empty()
}

test "a run of misses is one gap" {
  expect story(["a@0 | 1@0", "a@0 |", "a@0 |", "a@0 | 2@0"])
    == ["frames 1-2: a is missed", "frame 3: a is found again", "frame 3: a switches from 1 to 2"]
}

test "a gap leaves out the frames that its reference isn't in" {
  expect story(["a@0 |", "|", "a@0 |"]) == ["frame 0: a is missed", "frame 2: a is missed"]
}

test "a spare report is a duplicate while it's near a reference, and otherwise a phantom" {
  frames = ["a@0 | 1@0 2@1", "a@0 | 1@1 2@0", "a@0 | 1@0 2@2", "a@0 | 1@0 2@3", "a@0 | 1@0 2@1"]
  expect story(frames) == [
    "frames 0-1: 2 is a duplicate of a",
    "frames 2-3: 2 is a phantom",
    "frame 4: 2 is a duplicate of a",
  ]

  scores = scored(frames).scores()
  expect scores.phantoms == 5 and scores.duplicates == 3
}

test "a duplicate belongs to the nearest reference, or the first of equals" {
  expect story(["a@0 b@1 | 1@0 2@1 3@0.75", "a@0 b@1 | 1@0 2@1 3@0.5"])
    == ["frame 0: 3 is a duplicate of b", "frame 1: 3 is a duplicate of a"]
}

test "the timeline can be read while a gap is still open" {
  var scorer = scored(["a@0 |"])
  expect scorer.timeline() == [Event<Text, Int> { first_frame: 0, last_frame: 0, kind: :gap("a") }]
  add(edit scorer, "a@0 |")
  expect scorer.timeline() == [Event<Text, Int> { first_frame: 0, last_frame: 1, kind: :gap("a") }]
}

test "a frame has its references' events, then its swaps, and then its reports' events" {
  frames = ["a@0 b@5 | 1@0 2@5", "a@0 b@5 | 1@0", "b@5 c@20 a@0 | 9@50 2@0 8@0.5 1@5 7@60"]
  expect story(frames) == [
    "frame 1: b is missed",
    "frame 2: b is found again",
    "frame 2: b switches from 2 to 1",
    "frame 2: c is missed",
    "frame 2: a switches from 1 to 2",
    "frame 2: a and b have swapped",
    "frame 2: 9 is a phantom",
    "frame 2: 8 is a duplicate of a",
    "frame 2: 7 is a phantom",
  ]
}
