import idtrack { FrameError, Grade }
import ./helpers { LineScorer, add, scored }

// Each row as its id, frames, matches, misses, switches, breaks and grade.
fn rows(scorer: LineScorer) -> List<Text> {
  scorer.rows().map(row => {
    counts = [row.frames, row.matches, row.misses, row.switches, row.breaks]
    "{row.reference}: {counts.map(count => "{count}").join(" ")} {row.grade}"
  })
}

// The counts of those that are mostly tracked, partly tracked and mostly lost.
fn grades(scorer: LineScorer) -> (Int, Int, Int) {
  scores = scorer.scores()
  (scores.mostly_tracked, scores.partly_tracked, scores.mostly_lost)
}

test "there are no rows until a reference is given" {
  var scorer = LineScorer.new(1.0)
  expect scorer.rows().is_empty() and grades(scorer) == (0, 0, 0)

  add(edit scorer, "| 1@0")
  expect scorer.rows().is_empty() and grades(scorer) == (0, 0, 0)
}

fn one_of_each_grade() -> LineScorer {
  only_a = "a@0 b@5 c@9 | 1@0"
  scored(["a@0 b@5 c@9 | 1@0 2@5", only_a, only_a, only_a, "a@0 b@5 c@9 |"])
}

test "4/5 is mostly tracked, 1/5 is partly tracked, and one that never matched has a row" {
  scorer = one_of_each_grade()
  expect rows(scorer)
    == ["a: 5 4 1 0 0 mostly tracked", "b: 5 1 4 0 0 partly tracked", "c: 5 0 5 0 0 mostly lost"]
  expect grades(scorer) == (1, 1, 1)
}

test "a grade can go down and up again" {
  var scorer = one_of_each_grade()
  add(edit scorer, "a@0 b@5 c@9 |")
  expect rows(scorer)
    == ["a: 6 4 2 0 0 partly tracked", "b: 6 1 5 0 0 mostly lost", "c: 6 0 6 0 0 mostly lost"]
  expect grades(scorer) == (0, 1, 2)

  for _ in 0..4 { add(edit scorer, "a@0 | 1@0") }
  expect rows(scorer)
    == ["a: 10 8 2 0 1 mostly tracked", "b: 6 1 5 0 0 mostly lost", "c: 6 0 6 0 0 mostly lost"]
  expect grades(scorer) == (1, 0, 2)
}

test "the rows are in the order that the references were first given" {
  scorer = scored(["b@5 a@0 | 1@0 2@5", "c@9 a@0 b@5 | 2@0 1@5 3@9"])
  expect rows(scorer)
    == ["b: 2 2 0 1 0 mostly tracked", "a: 2 2 0 1 0 mostly tracked", "c: 1 1 0 0 0 mostly tracked"]
  expect grades(scorer) == (3, 0, 0)
}

test "frames that don't list a reference aren't in its row" {
  var scorer = scored(["a@0 | 1@0"])
  for _ in 0..8 { add(edit scorer, "| 1@0") }
  add(edit scorer, "a@0 | 2@0")
  expect rows(scorer) == ["a: 2 2 0 1 0 mostly tracked"]
  expect grades(scorer) == (1, 0, 0)
}

test "a row counts the misses before the first match, which are no break" {
  scorer = scored(["a@0 |", "a@0 | 1@0", "a@0 |", "a@0 | 2@0"])
  expect rows(scorer) == ["a: 4 2 2 1 1 partly tracked"]
  expect grades(scorer) == (0, 1, 0)
}

test "a frame that's refused adds no row, and changes none" {
  var scorer = scored(["a@0 | 1@0"])
  expect add(edit scorer, "a@0 b@5 | 1@0 1@5") fails FrameError.repeated_report(1)
  expect add(edit scorer, "a@0 b@5 (c@9) | 1@0 1@5") fails FrameError.repeated_report(1)
  expect rows(scorer) == ["a: 1 1 0 0 0 mostly tracked"]
  expect grades(scorer) == (1, 0, 0)
}

test "the grades change at exactly 1/5 and 4/5 of many frames" {
  (matches, grade) = each(
    (199, Grade.mostly_lost),
    (200, Grade.partly_tracked),
    (799, Grade.partly_tracked),
    (800, Grade.mostly_tracked),
  )

  var scorer = LineScorer.new(1.0)
  for frame in 0..1_000 {
    add(edit scorer, if frame < matches { "a@0 | 1@0" } else { "a@0 |" })
  }

  expect scorer.rows().map(row => row.grade) == [grade]
}

test "a frame that ignores a reference isn't held against it, or in its favor" {
  scorer = scored(["a@0 b@5 | 1@0", "(a@0) (b@5) | 2@5"])
  expect rows(scorer) == ["a: 1 1 0 0 0 mostly tracked", "b: 1 0 1 0 0 mostly lost"]
  expect grades(scorer) == (1, 0, 1)
}

test "a reference has no row, or place among them, until a frame doesn't ignore it" {
  var scorer = scored(["(b@5) (c@9) | 2@5"])
  expect scorer.rows().is_empty() and grades(scorer) == (0, 0, 0)

  add(edit scorer, "a@0 b@5 (c@9) | [1@0]")
  expect rows(scorer) == ["a: 1 1 0 0 0 mostly tracked", "b: 1 0 1 0 0 mostly lost"]
  expect grades(scorer) == (1, 0, 1)
}

// For each of three references, whether it's listed, ignored or has a report, and under which id.
type Sighting = absent | missed | ignored | seen(Bool)

test "after every frame, the rows add up to the scores" (frames: List<[Sighting; 3]>) {
  var scorer = LineScorer.new(1.0)
  for sightings in frames {
    var references = "", reports = ""
    for id, sighting in sightings {
      match sighting {
        :absent => {}
        :missed => references.add(" r{id}@{5 * id}")
        :ignored => references.add(" (r{id}@{5 * id})")
        :seen(is_other) => {
          references.add(" r{id}@{5 * id}")
          reports.add(" {if is_other { id + 3 } else { id }}@{5 * id}")
        }
      }
    }

    add(edit scorer, "{references} | {reports}", :add_marked_frame)
    all = scorer.rows()
    scores = scorer.scores()
    expect all.sum(row => Int(row.frames)) == scores.references
    expect all.sum(row => Int(row.matches)) == scores.matches
    expect all.sum(row => Int(row.misses)) == scores.misses
    expect all.sum(row => Int(row.switches)) == scores.switches
    expect all.sum(row => Int(row.breaks)) == scores.breaks
    expect grades(scorer)
      == (
        all.count(row => row.grade is :mostly_tracked),
        all.count(row => row.grade is :partly_tracked),
        all.count(row => row.grade is :mostly_lost),
      )
  }
}
