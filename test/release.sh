#!/bin/sh
# Checks that new programs which add the package can be proved and released.
set -eu
. test/support/new_program.sh

# None of these programs has a claim, so there should be nothing to prove. Any claim that the package
# left to them would be proved afresh for each user's types and distance, and might fail for some.
expect_plain_release() {
  expect_release "$1" "$2"
  stet prove --json 2> /dev/null | grep -q '"claims":\[\]' \
    || fail "$1 has to prove some of the package's claims. Has a pub function a \`proved require\`?"
}

# readme_block LANGUAGE
# Prints the inside of the README's code block that has this language.
readme_block() {
  awk -v fence='```' -v language="$1" '
    $0 == fence { inside = 0 }
    inside
    $0 == fence language { inside = 1 }' "$package/README.md"
}

# Both kinds of id are whole numbers, and the values are points in a plane.
expect_plain_release whole_number_ids 'matches 1' <<'END'
import lab/idtrack { Scorer }

data Point { x: F64, y: F64 }

fn apart(a: Point, b: Point) -> F64 {
  ((a.x - b.x) * (a.x - b.x) + (a.y - b.y) * (a.y - b.y)).sqrt()
}

fn main() {
  var scorer = Scorer<Int, Int>.new(limit: 1.0)
  scorer.add_frame([(7, Point { x: 0.0, y: 0.0 })], [(1, Point { x: 0.1, y: 0.0 })], apart)
  Console.print("matches {scorer.scores().matches}")
}
END

# Both kinds of id are text, and the values are points in a plane.
expect_plain_release text_ids 'matches 1' <<'END'
import lab/idtrack { Scorer }

data Point { x: F64, y: F64 }

fn apart(a: Point, b: Point) -> F64 {
  ((a.x - b.x) * (a.x - b.x) + (a.y - b.y) * (a.y - b.y)).sqrt()
}

fn main() {
  var scorer = Scorer<Text, Text>.new(limit: 1.0)
  scorer.add_frame([("ann", Point { x: 0.0, y: 0.0 })], [("1", Point { x: 0.1, y: 0.0 })], apart)
  Console.print("matches {scorer.scores().matches}")
}
END

# The values are boxes, and the distance is 1 minus their intersection over their union.
expect_plain_release boxes 'matches 1, total distance 0.25' <<'END'
import lab/idtrack { Scorer }

data Bounds { left: F64, top: F64, right: F64, bottom: F64 }

fn Bounds.area(self) -> F64 { max(@right - @left, 0.0) * max(@bottom - @top, 0.0) }

fn apart(a: Bounds, b: Bounds) -> F64 {
  intersection = Bounds {
    left: max(a.left, b.left),
    top: max(a.top, b.top),
    right: min(a.right, b.right),
    bottom: min(a.bottom, b.bottom),
  }.area()

  max(1.0 - intersection / (a.area() + b.area() - intersection), 0.0)
}

fn main() {
  var scorer = Scorer<Int, Int>.new(limit: 0.5)
  reference = Bounds { left: 0.0, top: 0.0, right: 4.0, bottom: 4.0 }
  report = Bounds { left: 0.0, top: 0.0, right: 4.0, bottom: 3.0 }
  scorer.add_frame([(7, reference)], [(1, report)], apart)
  scores = scorer.scores()
  Console.print("matches {scores.matches}, total distance {scores.total_distance}")
}
END

# The distance indexes a table with no check of its own, so it could panic.
expect_plain_release table 'matches 2' <<'END'
import lab/idtrack { Scorer }

fn look_up(row: List<F64>, column: Int) -> F64 { row[column] }

fn main() {
  var scorer = Scorer<Text, Int>.new(limit: 1.0)
  references: List<(Text, List<F64>)> = [("ann", [0.2, 5.0]), ("bo", [4.0, 0.1])]
  scorer.add_frame(references, [(1, 0), (2, 1)], look_up)
  Console.print("matches {scorer.scores().matches}")
}
END

# The distance can fail, with an error of the program's own.
expect_plain_release failing_distance 'matches 1' <<'END'
import lab/idtrack { Scorer }

data NegativePlace { place: F64 }

fn apart(reference: F64, report: F64) -> F64 {
  if report < 0.0 { fail NegativePlace { place: report } }
  (reference - report).abs()
}

fn main() {
  var scorer = Scorer<Text, Int>.new(limit: 1.0)
  scorer.add_frame([("ann", 0.0)], [(1, 0.25)], apart)
  Console.print("matches {scorer.scores().matches}")
}
END

# A report's id is a record.
expect_plain_release record_ids 'matches 1' <<'END'
import lab/idtrack { Scorer }

data Tag { camera: Int, number: Int }

fn apart(a: F64, b: F64) -> F64 { (a - b).abs() }

fn main() {
  var scorer = Scorer<Text, Tag>.new(limit: 1.0)
  scorer.add_frame([("ann", 0.0)], [(Tag { camera: 2, number: 1 }, 0.25)], apart)
  Console.print("matches {scorer.scores().matches}")
}
END

# The README's example prints what the README shows.
expect_plain_release readme "$(readme_block text)" <<END
$(readme_block stet)
END

# A marked frame says what excused each report.
expect_plain_release excuses '2 is excused by bo
3 is excused as optional
references 1, reports 1, phantoms 0
ignored 1, excused 2' <<'END'
import lab/idtrack { Scorer }

fn apart(a: F64, b: F64) -> F64 { (a - b).abs() }

fn main() {
  var scorer = Scorer<Text, Int>.new(limit: 1.0)

  // Bo is behind a tree, and report 3 is in a crowd.
  frame = scorer.add_marked_frame(
    [("ann", 0.0), ("bo", 5.0)],
    [(1, 0.2), (2, 5.1), (3, 20.0)],
    apart,
    ignored: ["bo"],
    optional: [3],
  )

  for excuse in frame.excused {
    if excuse.reference is some(reference) {
      Console.print("{excuse.report} is excused by {reference}")
    } else {
      Console.print("{excuse.report} is excused as optional")
    }
  }

  scores = scorer.scores()
  Console.print("references {scores.references}, reports {scores.reports}, phantoms {scores.phantoms}")
  Console.print("ignored {scores.ignored}, excused {scores.excused}")
}
END

# The rows and the grades are printed.
expect_plain_release rows 'ann is mostly tracked, with matches in 3 of 3 frames
  misses 0, switches 0, breaks 0
bo is partly tracked, with matches in 2 of 3 frames
  misses 1, switches 1, breaks 1
cy is mostly lost, with matches in 0 of 3 frames
  misses 3, switches 0, breaks 0
MT 1, PT 1, ML 1' <<'END'
import lab/idtrack { Scorer }

fn apart(a: F64, b: F64) -> F64 { (a - b).abs() }

fn main() {
  var scorer = Scorer<Text, Int>.new(limit: 1.0)
  herd: List<(Text, F64)> = [("ann", 0.0), ("bo", 5.0), ("cy", 9.0)]
  scorer.add_frame(herd, [(1, 0.1), (2, 5.1)], apart)
  scorer.add_frame(herd, [(1, 0.2)], apart)
  scorer.add_frame(herd, [(1, 0.1), (3, 4.9)], apart)

  for row in scorer.rows() {
    Console.print("{row.reference} is {row.grade}, with matches in {row.matches} of {row.frames} frames")
    Console.print("  misses {row.misses}, switches {row.switches}, breaks {row.breaks}")
  }

  scores = scorer.scores()
  Console.print("MT {scores.mostly_tracked}, PT {scores.partly_tracked}, ML {scores.mostly_lost}")
}
END

# A short record is written as JSON.
expect_plain_release short_json '{"rows":[{"reference":"ann","frames":2,"matches":2,"misses":0,"switches":1,"breaks":0,"grade":"mostly_tracked"}],"timeline":[{"first_frame":1,"last_frame":1,"kind":{"switch":["ann",1,2]}}]}' <<'END'
import json { Json }
import lab/idtrack { Event, ReferenceRow, Scorer }

data Findings is Json { rows: List<ReferenceRow<Text>>, timeline: List<Event<Text, Int>> }

fn apart(a: F64, b: F64) -> F64 { (a - b).abs() }

fn main() {
  var scorer = Scorer<Text, Int>.new(limit: 1.0)
  scorer.add_frame([("ann", 0.0)], [(1, 0.1)], apart)
  scorer.add_frame([("ann", 0.0)], [(2, 0.1)], apart)
  Console.print(json.encode(Findings { rows: scorer.rows(), timeline: scorer.timeline() }))
}
END

# A program from before there were marks takes a frame's result apart.
expect_plain_release whole_result '0 1 1' <<'END'
import lab/idtrack { FrameResult, Scorer }

fn main() {
  var scorer = Scorer<Int, Int>.new(limit: 1.0)
  frame = scorer.add_frame([(7, 0.0)], [(1, 5.0)], (a, b) => (a - b).abs())
  FrameResult { matches, misses, phantoms } = frame
  Console.print("{matches.size} {misses.size} {phantoms.size}")
}
END

# The objects are marked, and the distance indexes a table, can fail and has effects.
expect_plain_release marks_with_effects 'measuring
measuring
excused 2' <<'END'
import lab/idtrack { Scorer }

data NoRow {}

fn look_up(row: List<F64>, column: Int) -> F64 {
  if row.is_empty() { fail NoRow {} }
  Console.print("measuring")
  row[column]
}

fn main() {
  var scorer = Scorer<Text, Int>.new(limit: 1.0)
  references: List<(Text, List<F64>)> = [("ann", [0.2, 5.0])]
  scorer.add_marked_frame(references, [(1, 0), (2, 1)], look_up, ignored: ["ann"], optional: [2])
  Console.print("excused {scorer.scores().excused}")
}
END

# The distance has effects, which no claim about it could cover.
expect_plain_release effects 'measuring
matches 1, calls 1' <<'END'
import lab/idtrack { Scorer }

fn main() {
  var scorer = Scorer<Int, Int>.new(limit: 1.0), calls = 0
  scorer.add_frame([(7, 0.0)], [(1, 0.25)], (a, b) => {
    calls += 1
    Console.print("measuring")
    (a - b).abs()
  })

  Console.print("matches {scorer.scores().matches}, calls {calls}")
}
END

# Every call is made, with many kinds of id, and with values that borrow or can't be copied.
expect_plain_release every_call '[true, true, true, true, true]' <<'END'
must only panic explicitly

import lab/idtrack { Scorer }

type Tag = ear(Int) | collar(Text)
type Serial = distinct u64
type Channel = Int where 0 <= it < 16
unique type Sample { place: F64 }
data Reading { sensor: Str, place: F32 }

fn is_tracked<A: Key + Copy + Owned, B: Key + Copy + Owned>(reference: A, report: B) -> Bool {
  var scorer = Scorer<A, B>.new(limit: F64.infinity())
  frame = scorer.add_frame(
    [(reference, Sample { place: 0.0 })],
    [(report, Reading { sensor: "left", place: 0.5 })],
    (a, b) => (a.place - b.place).abs(),
  )

  marked = scorer.add_marked_frame(
    [(reference, Sample { place: 0.0 })],
    [(report, Reading { sensor: "left", place: 0.25 })],
    (a, b) => (a.place - b.place).abs(),
    ignored: [reference],
    optional: [report],
  )

  scores = scorer.scores()
  tracks = scorer.pair_tracks()
  frame.matches.size == 1
    and marked.excused.any(excuse => excuse.reference is some(id) and id == reference)
    and scorer.is_paired(reference, report)
    and scorer.timeline().is_empty()
    and scorer.rows().map(row => row.reference == reference and row.frames == 1) == [true]
    and scores.mean_distance() == 0.5
    and [scores.accuracy(), scores.precision(), scores.recall()].all(ratio => ratio == 1.0)
    and [tracks.f1(), tracks.precision(), tracks.recall()].all(ratio => ratio == 1.0)
}

fn main() {
  results = [
    is_tracked<u8, Bool>(1, true),
    is_tracked<Tag, (Int, Text)>(:ear(1), (1, "a")),
    is_tracked<List<u8>, Char>([1], 'a'),
    is_tracked<Serial, Channel>(Serial(1), 1),
    is_tracked<Int?, [u8; 4]>(none, [0; 4]),
  ]

  Console.print("{results}")
}
END

# The program writes a record of its own, which holds the rows and the timeline, as JSON.
expect_plain_release json_record "$(tr -d ' \n' <<'END'
{"rows":[
  {"reference":"a","frames":3,"matches":3,"misses":0,"switches":1,"breaks":0,"grade":"mostly_tracked"},
  {"reference":"b","frames":3,"matches":2,"misses":1,"switches":1,"breaks":1,"grade":"partly_tracked"}],
 "timeline":[
  {"first_frame":1,"last_frame":1,"kind":{"switch":["a",1,2]}},
  {"first_frame":1,"last_frame":1,"kind":{"gap":"b"}},
  {"first_frame":1,"last_frame":1,"kind":{"duplicate":[3,"a"]}},
  {"first_frame":1,"last_frame":1,"kind":{"phantom":4}},
  {"first_frame":2,"last_frame":2,"kind":{"rejoined":"b"}},
  {"first_frame":2,"last_frame":2,"kind":{"switch":["b",2,1]}},
  {"first_frame":2,"last_frame":2,"kind":{"swap":["a","b"]}}]}
END
)" <<'END'
import json { Json }
import lab/idtrack { Event, ReferenceRow, Scorer }

data Findings is Json { rows: List<ReferenceRow<Text>>, timeline: List<Event<Text, Int>> }

fn apart(a: F64, b: F64) -> F64 { (a - b).abs() }

fn main() {
  var scorer = Scorer<Text, Int>.new(limit: 1.0)
  herd: List<(Text, F64)> = [("a", 0.0), ("b", 5.0)]
  scorer.add_frame(herd, [(1, 0.0), (2, 5.0)], apart)
  scorer.add_frame(herd, [(2, 0.0), (3, 0.5), (4, 9.0)], apart)
  scorer.add_frame(herd, [(2, 0.0), (1, 5.0)], apart)
  Console.print(json.encode(Findings { rows: scorer.rows(), timeline: scorer.timeline() }))
}
END

# A Badge can't be written as JSON, and a Pen only by this module. The rows have no Badge in them.
expect_plain_release ids_without_json 'frame 0: pen 3 is missed
frame 0: badge 7 is a phantom
pen 3 is mostly lost
{"rows":[{"reference":{"number":3},"frames":1,"matches":0,"misses":1,"switches":0,"breaks":0,"grade":"mostly_lost"}]}' <<'END'
import json { Json }
import lab/idtrack { ReferenceRow, Scorer }

type Pen { number: Int }
type Badge { number: Int }

Pen is Json
Pen is Shown { fn text(self) -> Text { "pen {@number}" } }
Badge is Shown { fn text(self) -> Text { "badge {@number}" } }

data Findings is Json { rows: List<ReferenceRow<Pen>> }

fn main() {
  var scorer = Scorer<Pen, Badge>.new(limit: 1.0)
  scorer.add_frame([(Pen { number: 3 }, 0.0)], [(Badge { number: 7 }, 5.0)], (a, b) => b - a)
  for event in scorer.timeline() { Console.print("{event}") }
  for row in scorer.rows() { Console.print("{row.reference} is {row.grade}") }
  Console.print(json.encode(Findings { rows: scorer.rows() }))
}
END
