import idtrack { Event, ReferenceRow }
import json { Json }
import ./helpers { scored }

data Findings is Json { rows: List<ReferenceRow<Text>>, timeline: List<Event<Text, Int>> }

test "a caller's record of the rows and the timeline is written as JSON" {
  scorer = scored(["a@0 b@5 | 1@0 2@5", "a@0 b@5 | 2@0 3@0.5 4@9", "a@0 b@5 | 2@0 1@5"])
  expected = `{"rows":[`
    + `{"reference":"a","frames":3,"matches":3,"misses":0,"switches":1,"breaks":0,`
    + `"grade":"mostly_tracked"},`
    + `{"reference":"b","frames":3,"matches":2,"misses":1,"switches":1,"breaks":1,`
    + `"grade":"partly_tracked"}],`
    + `"timeline":[`
    + `{"first_frame":1,"last_frame":1,"kind":{"switch":["a",1,2]}},`
    + `{"first_frame":1,"last_frame":1,"kind":{"gap":"b"}},`
    + `{"first_frame":1,"last_frame":1,"kind":{"duplicate":[3,"a"]}},`
    + `{"first_frame":1,"last_frame":1,"kind":{"phantom":4}},`
    + `{"first_frame":2,"last_frame":2,"kind":{"rejoined":"b"}},`
    + `{"first_frame":2,"last_frame":2,"kind":{"switch":["b",2,1]}},`
    + `{"first_frame":2,"last_frame":2,"kind":{"swap":["a","b"]}}]}`

  expect json.encode(Findings { rows: scorer.rows(), timeline: scorer.timeline() }) == expected
}
