// `(a@0)` is an ignored reference, and `[1@0]` is an optional report.
import idtrack { FrameError, InvalidDistance, Scorer, Scores, TrackPair }
import random
import ./helpers { LineScorer, add, apart, scored, story, told }

test "an ignored reference excuses one report, and has no duplicate" {
  var scorer = LineScorer.new(1.0)
  expect told(add(edit scorer, "a@0 (b@5) (c@9) | 1@0 2@5.5 3@4.75"))
    == "a matches 1, 2 is a phantom, b excuses 3"

  expect scorer.timeline().map(event => "{event}") == ["frame 0: 2 is a phantom"]
  expect scorer.scores() == Scores {
    frames: 1,
    references: 1,
    reports: 2,
    matches: 1,
    phantoms: 1,
    ignored: 2,
    excused: 1,
    mostly_tracked: 1,
  }
}

test "a pairing keeps its report from a closer newcomer, whichever is ignored" {
  var scorer = scored(["a@0 | 1@0"])
  expect told(add(edit scorer, "(a@0) b@0.75 | 1@0.75")) == "b is missed, a excuses 1"
  expect told(add(edit scorer, "a@0 (c@0.75) | 1@0.75")) == "a matches 1"

  expect scorer.timeline().map(event => "{event}") == ["frame 1: b is missed"]
  expect scorer.pair_tracks().f1() == 0.8
  expect scorer.scores() == Scores {
    frames: 3,
    references: 3,
    reports: 2,
    matches: 2,
    misses: 1,
    total_distance: 0.75,
    ignored: 2,
    excused: 1,
    mostly_tracked: 1,
    mostly_lost: 1,
  }
}

test "an ignored reference is assigned as an equal, and makes no pairing" {
  var scorer = LineScorer.new(1.0)
  expect told(add(edit scorer, "a@0 (b@1.25) | 1@0.5 2@-0.75")) == "a matches 2, b excuses 1"
  expect not scorer.is_paired("b", 1)
  expect told(add(edit scorer, "(b@5) c@5.75 | 1@5.5")) == "c matches 1"
  expect told(add(edit scorer, "d@9 (e@10) | 3@9.75")) == "d is missed, e excuses 3"
  expect scorer.scores().phantoms == 0
}

test "a swap while two are ignored is charged when they next match" {
  var scorer = scored(["a@0 b@5 | 1@0 2@5"])
  expect told(add(edit scorer, "(a@2) (b@4) | 2@2 1@4")) == "a excuses 2, b excuses 1"
  expect scorer.is_paired("a", 1) and scorer.is_paired("b", 2)

  add(edit scorer, "a@0 b@5 | 2@0 1@5", :add_marked_frame)
  expect scorer.timeline().map(event => "{event}") == [
    "frame 2: a switches from 1 to 2",
    "frame 2: b switches from 2 to 1",
    "frame 2: a and b have swapped",
  ]

  expect scorer.scores().breaks == 0
  expect scorer.scores().accuracy() == 0.5 and scorer.pair_tracks().f1() == 0.5
}

test "a frame in which a reference is ignored divides its gap, and isn't where it's found again" {
  frames = ["a@0 | 1@0", "a@0 |", "(a@0) | 1@0", "a@0 |", "a@0 | 1@0"]
  expect story(frames)
    == ["frame 1: a is missed", "frame 3: a is missed", "frame 4: a is found again"]

  scores = scored(frames).scores()
  expect scores.misses == 2 and scores.breaks == 1
}

test "a tie with an ignored reference goes by the order of the list" {
  var scorer = LineScorer.new(1.0)
  expect told(add(edit scorer, "(b@0) a@0 | 1@0")) == "a is missed, b excuses 1"
  expect told(add(edit scorer, "a@0 (b@0) | 1@0")) == "a matches 1"
}

test "a reference hasn't appeared until it's scored" {
  frames = ["(b@5) | 2@5", "a@0 b@5 | 1@0 2@5", "a@0 b@5 | 2@0 1@5"]
  expect story(frames).last() == "frame 2: a and b have swapped"
  expect scored(frames).pair_tracks().pairs.map(pair => pair.reference) == ["a", "b"]
}

test "a mark for an id that isn't listed, or a second mark, does nothing" {
  var scorer = LineScorer.new(1.0)
  references: List<(Text, F64)> = [("a", 0.0), ("b", 5.0)]
  scorer.add_marked_frame(references, [(1, 0.0)], apart, ignored: ["z", "b", "b"], optional: [9])
  expect scorer.scores()
    == Scores { frames: 1, references: 1, reports: 1, matches: 1, ignored: 1, mostly_tracked: 1 }
}

test "an optional report is a match if it's assigned, and is otherwise excused" {
  var scorer = LineScorer.new(1.0)
  expect told(add(edit scorer, "a@0 | [1@0] [2@0.5] [3@7] 4@9"))
    == "a matches 1, 4 is a phantom, nothing excuses 2, nothing excuses 3"

  expect scorer.scores() == Scores {
    frames: 1,
    references: 1,
    reports: 2,
    matches: 1,
    phantoms: 1,
    excused: 2,
    mostly_tracked: 1,
  }

  expect scorer.scores().precision() == 0.5
}

test "an excused report shares no frame with a track" {
  spare = "a@0 | 1@0 [2@0.5]"
  scorer = scored(["a@0 | 1@0", spare, spare, spare, "a@0 | 2@0", "a@0 | 2@0"])
  scores = scorer.scores()
  expect scores.references == 6 and scores.reports == 6
  expect scores.excused == 3 and scores.switches == 1

  tracks = scorer.pair_tracks()
  expect tracks.pairs == [TrackPair<Text, Int> { reference: "a", report: 1, shared_frames: 4 }]
  expect tracks.f1() == 2.0 / 3.0
}

test "a tie with an optional report goes by the order of the list" {
  var first = LineScorer.new(1.0), second = LineScorer.new(1.0)
  expect told(add(edit first, "a@0 | [2@0] 1@0")) == "a matches 2, 1 is a phantom"
  expect told(add(edit second, "a@0 | 1@0 [2@0]")) == "a matches 1, nothing excuses 2"
}

test "the excused are in the order of the reports, whatever excused them" {
  var scorer = LineScorer.new(1.0)
  expect told(add(edit scorer, "(a@0) (b@5) | 3@5 [2@9] [1@0]"))
    == "b excuses 3, nothing excuses 2, a excuses 1"
}

test "a phantom is a duplicate of the nearest reference that isn't ignored" {
  frame = "a@0 (b@1) | 1@0 2@1 3@0.75"
  var scorer = LineScorer.new(1.0)
  expect told(add(edit scorer, frame)) == "a matches 1, 3 is a phantom, b excuses 2"
  expect story([frame]) == ["frame 0: 3 is a duplicate of a"]
}

test "every pair is measured once, in order, whatever is paired or marked" {
  var scorer = scored(["a@0 | 1@0"]), measured = List<(F64, F64)>()
  scorer.add_marked_frame(
    [("a", 0.0), ("b", 5.0)],
    [(1, 0.0), (2, 9.0)],
    (reference, report) => {
      measured.push((reference, report))
      apart(reference, report)
    },
    ignored: ["b"],
    optional: [2],
  )

  expect measured == [(0.0, 0.0), (0.0, 9.0), (5.0, 0.0), (5.0, 9.0)]
}

test "marked objects are refused like any others, by their places in the lists" {
  var scorer = LineScorer.new(1.0)
  expect add(edit scorer, "a@0 (a@5) | 1@0") fails FrameError.repeated_reference(1)
  expect add(edit scorer, "a@0 | 1@0 [1@5]") fails FrameError.repeated_report(1)
  expect add(edit scorer, "a@0 (b@NaN) | 1@0") fails FrameError.invalid_distance(InvalidDistance {
    reference: 1,
    report: 0,
    ..,
  })

  expect add(edit scorer, "(a@0) | 1@0 [2@0] [3@NaN]") fails FrameError.invalid_distance(
    InvalidDistance { reference: 0, report: 2, .. }
  )
  expect scorer.scores() == Scores {}

  expect told(add(edit scorer, "(a@0) | [1@0]")) == "a excuses 1"
  expect scorer.scores() == Scores { frames: 1, ignored: 1, excused: 1 }
  expect scorer.scores().accuracy() is none and scorer.pair_tracks().f1() is none
}

// Each reference's value is its distance to each report. Those that have a negative id are ignored.
fn total_distance(references: [(Int, List<F64>)], reports: [Int]) -> (F64, List<Int>) {
  var scorer = Scorer<Int, Int>.new(F64.infinity())
  frame = scorer.add_marked_frame(
    references,
    reports.map(id => (id, id)),
    (row, column) => row[column],
    ignored: references.map(object => object.0).filter(id => id < 0),
  )

  (scorer.scores().total_distance, frame.excused.map(excuse => excuse.report))
}

test "a huge distance that's excused doesn't hide a difference between the matches" {
  far = F64.infinity()
  references: List<(Int, List<F64>)> = [
    (1, [7.0, far, 2.0]),
    (-1, [2e18, 2e18, 1e18]),
    (2, [4.0, far, 0.0]),
  ]
  expect total_distance(references, [0, 1, 2]) == (6.0, [1])
}

test "whatever is excused, the matches total what they would without it" (seed: u64) {
  var rng = random.new(seed)
  reports = List.filled_by(each(3, 4, 6), id => id)
  sizes = [1.0, 1e3, 1e9, 1e18, 1e40, 1e300]
  for _ in 0..20 {
    references = reports.map(index => {
      is_ignored = rng.below(3) == 0
      size = if is_ignored or rng.below(8) == 0 { sizes[rng.below(sizes.size)] } else { 1.0 }
      row = reports.map(_ => if rng.below(4) == 0 {
        F64.infinity()
      } else {
        size * (F64(rng.below(9)) + 1e-9 * rng.float())
      })

      (if is_ignored { -1 - index } else { index }, row)
    })

    (total, excused) = total_distance(references, reports)
    (alone, _) = total_distance(
      references.filter(object => object.0 >= 0),
      reports.filter(id => not excused.has(id)),
    )
    expect (total - alone).abs() <= alone * 1e-11
  }
}
