import idtrack { FrameError, InvalidDistance, InvalidLimit, Match, Scorer }
import ./helpers { LineScorer, add, apart, pairs }

test "each object is a match, a miss or a phantom" {
  var scorer = LineScorer.new(1.0)
  frame = add(edit scorer, "a@0 b@10 | 1@20 2@0.5")
  expect frame.matches == [Match<Text, Int> { reference: "a", report: 2, distance: 0.5 }]
  expect frame.misses == ["b"] and frame.phantoms == [1]
}

test "either side of a frame may be empty" {
  var scorer = LineScorer.new(1.0)
  expect add(edit scorer, "a@0 |").misses == ["a"]
  expect add(edit scorer, "| 1@0").phantoms == [1]
  expect add(edit scorer, "|").matches.is_empty()
}

test "the limit itself is within reach" {
  var scorer = LineScorer.new(1.0), exact = LineScorer.new(0.0)
  expect pairs(add(edit scorer, "a@0 b@10 | 1@1 2@11.000001")) == "a1"
  expect pairs(add(edit exact, "a@0 b@10 | 1@0 2@10.000001")) == "a1"
}

test "the closest pair is split if that makes one more match" {
  var scorer = LineScorer.new(2.0)
  expect pairs(add(edit scorer, "a@0 b@2 | 1@0 2@-2")) == "a2 b1"
}

test "the least total distance wins" {
  var scorer = LineScorer.new(9.0)
  expect pairs(add(edit scorer, "a@0 b@3 | 1@2 2@5")) == "a1 b2"
}

test "an infinite distance never matches, even with no limit" {
  var scorer = Scorer<Int, Int>.new(F64.infinity())
  frame = scorer.add_frame([(1, 0.0), (2, 0.0)], [(8, F64.infinity()), (9, 1e300)], apart)
  expect frame.matches.size == 1 and frame.phantoms == [8]
}

test "a limit can't be negative or NaN" {
  expect LineScorer.new(each(-1.0, F64.nan())) fails InvalidLimit { .. }
  expect "{InvalidLimit { limit: -1.0 }}" == "the limit for a match is -1, and has to be 0 or more"
}

test "an id can't be listed twice in a frame" {
  var scorer = LineScorer.new(1.0)
  expect add(edit scorer, "a@0 b@1 a@2 | 1@0") fails FrameError.repeated_reference(2)
  expect add(edit scorer, "a@0 | 1@0 1@5") fails FrameError.repeated_report(1)
}

test "a distance can't be negative or NaN" {
  var scorer = Scorer<Int, Int>.new(1.0)
  bad = each(-0.5, -F64.infinity(), F64.nan())
  expect scorer.add_frame(
    [(1, 0.0)],
    [(8, 0.0), (9, bad)],
    (_, report) => report,
  ) fails FrameError.invalid_distance(InvalidDistance { reference: 0, report: 1, .. })
}

test "a bad distance is reported with its own reference and report" {
  var scorer = Scorer<Int, Int>.new(1.0)
  expect scorer.add_frame(
    [(1, 0.0), (2, 0.0), (3, 4.5)],
    [(8, 5.0), (9, 4.0)],
    (reference, report) => report - reference,
  ) fails FrameError.invalid_distance(InvalidDistance { reference: 2, report: 1, .. })
}

test "a refusal says where the problem is" {
  expect "{FrameError.repeated_reference(2)}" == "reference 2 has the same id as an earlier one"
  expect "{FrameError.repeated_report(1)}" == "report 1 has the same id as an earlier one"
  error = FrameError.invalid_distance(InvalidDistance { reference: 0, report: 1, distance: -2.0 })
  expect "{error}" == "the distance from reference 0 to report 1 is -2, and has to be 0 or more"
}

data Unreadable {}

fn distance_to_label(place: F64, label: Str) -> F64 {
  apart(place, label.to_float() else fail Unreadable {})
}

test "the two sides can have different types, and the distance function can fail" {
  var scorer = Scorer<Int, Int>.new(1.0)
  expect scorer.add_frame([(1, 3.0)], [(8, "3.5")], distance_to_label).matches.size == 1
  before = scorer.scores()
  expect scorer.add_frame([(1, 3.0)], [(9, "3"), (7, "?")], distance_to_label) fails Unreadable {}
  expect scorer.scores() == before and scorer.is_paired(1, 8)
}
