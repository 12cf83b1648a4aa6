import idtrack {
  Event, FrameError, FrameResult, InvalidLimit, MarkedFrameResult, ReferenceRow, Scorer, Scores,
  TrackPairing,
}
import json { Json }
import random
import ./helpers { LineScorer, add, apart, scored }

data Findings is Json { rows: List<ReferenceRow<Text>>, timeline: List<Event<Text, Int>> }

test "a caller's record of the rows and the timeline is written as JSON" {
  scorer = scored(["a@0 b@5 | 1@0 2@5", "a@0 b@5 | 2@0 3@0.5 4@9", "a@0 b@5 | 2@0 1@5"])
  expected = `{"rows":[`
    + `{"reference":"a","frames":3,"matches":3,"misses":0,"switches":1,"breaks":0,`
    + `"grade":"mostly_tracked"},`
    + `{"reference":"b","frames":3,"matches":2,"misses":1,"switches":1,"breaks":1,`
    + `"grade":"partly_tracked"}],`
    + `"timeline":[`
    + `{"first_frame":1,"last_frame":1,"kind":{"switch":["a",1,2]}},`
    + `{"first_frame":1,"last_frame":1,"kind":{"gap":"b"}},`
    + `{"first_frame":1,"last_frame":1,"kind":{"duplicate":[3,"a"]}},`
    + `{"first_frame":1,"last_frame":1,"kind":{"phantom":4}},`
    + `{"first_frame":2,"last_frame":2,"kind":{"rejoined":"b"}},`
    + `{"first_frame":2,"last_frame":2,"kind":{"switch":["b",2,1]}},`
    + `{"first_frame":2,"last_frame":2,"kind":{"swap":["a","b"]}}]}`

  expect json.encode(Findings { rows: scorer.rows(), timeline: scorer.timeline() }) == expected
}

data OneFrame is Json {
  frame: MarkedFrameResult<Text, Int>,
  tracks: TrackPairing<Text, Int>,
  scores: Scores,
}

test "a caller's record of a frame, the whole tracks and the scores is written as JSON" {
  var scorer = LineScorer.new(1.0)
  frame = add(edit scorer, "a@0 (b@5) c@9 | 1@0.5 2@5 [3@20] 4@30")
  expected = `{"frame":{"matches":[{"reference":"a","report":1,"distance":0.5}],`
    + `"misses":["c"],"phantoms":[4],"excused":[{"report":2,"reference":"b"},{"report":3}]},`
    + `"tracks":{"pairs":[{"reference":"a","report":1,"shared_frames":1}],`
    + `"references":2,"reports":2},`
    + `"scores":{"frames":1,"references":2,"reports":2,"matches":1,"misses":1,"phantoms":1,`
    + `"duplicates":0,"switches":0,"swaps":0,"breaks":0,"total_distance":0.5,"ignored":1,`
    + `"excused":2,"mostly_tracked":1,"partly_tracked":0,"mostly_lost":1}}`

  record = OneFrame { frame, tracks: scorer.pair_tracks(), scores: scorer.scores() }
  expect json.encode(record) == expected
}

test "the rows and the timeline can be written without a record around them" {
  scorer = scored(["a@0 |"])
  expect json.encode(scorer.timeline()) == `[{"first_frame":0,"last_frame":0,"kind":{"gap":"a"}}]`
  expect json.encode(scorer.rows())
    == `[{"reference":"a","frames":1,"matches":0,"misses":1,"switches":0,"breaks":0,`
      + `"grade":"mostly_lost"}]`
}

// These ids have no line for Json, which they don't need inside a record that has one.
data Tag { herd: Int, name: Text }
type Collar = numbered(Int) | plain
type Serial = distinct u64

// Every type that the package gives its caller.
data Answers<ReferenceId, ReportId> {
  frame: FrameResult<ReferenceId, ReportId>,
  marked_frame: MarkedFrameResult<ReferenceId, ReportId>,
  scores: Scores,
  rows: List<ReferenceRow<ReferenceId>>,
  timeline: List<Event<ReferenceId, ReportId>>,
  tracks: TrackPairing<ReferenceId, ReportId>,
  refusals: List<FrameError>,
  invalid_limit: InvalidLimit,
}

// Scores a few random frames of these ids, with a repeated id or a negative distance in some.
fn draw_answers<ReferenceId: Key + Copy + Owned, ReportId: Key + Copy + Owned>(
  seed: u64,
  reference_ids: [ReferenceId],
  report_ids: [ReportId],
) -> Answers<ReferenceId, ReportId> {
  var rng = random.new(seed), refusals = List<FrameError>()
  var scorer = Scorer<ReferenceId, ReportId>.new(1.0)
  for _ in 0..12 {
    references = reference_ids.map(id => (id, F64(rng.below(6))))
    reports = report_ids.map(id => (id, F64(rng.below(6))))
    scorer.add_frame(references, reports, apart)
    _ = scorer.add_frame(references + references, reports, apart) catch e { refusals.push(e) }
    _ = scorer.add_frame(references, reports, (a, b) => a - b) catch e { refusals.push(e) }
  }

  references = reference_ids.map(id => (id, 0.0))
  reports = report_ids.map(id => (id, 0.5))
  Answers {
    frame: scorer.add_frame(references, reports, apart),
    marked_frame: scorer.add_marked_frame(references, reports, apart, ignored: reference_ids[..1]),
    scores: scorer.scores(),
    rows: scorer.rows(),
    timeline: scorer.timeline(),
    tracks: scorer.pair_tracks(),
    refusals,
    invalid_limit: InvalidLimit { limit: -1.0 },
  }
}

data Archive is Json {
  plain: Answers<Text, Int>,
  declared: Answers<Tag, Collar>,
  compound: Answers<(Int, Text), List<u8>>,
  wrapped: Answers<Serial, Int?>,
}

test "every answer can be written as JSON and read back, with many kinds of id" (seed: u64) {
  archive = Archive {
    plain: draw_answers<Text, Int>(seed, ["a", "\"b\""], [1, -2]),
    declared: draw_answers<Tag, Collar>(
      seed,
      [Tag { herd: 1, name: "a" }, Tag { herd: 2, name: "a" }],
      [:numbered(1), :plain],
    ),
    compound: draw_answers<(Int, Text), List<u8>>(seed, [(1, "a"), (1, "b")], [[], [0, 255]]),
    wrapped: draw_answers<Serial, Int?>(seed, [Serial(1), Serial(2)], [none, 0]),
  }

  expect json.decode<Archive>(json.encode(archive)) == archive
}
