#!/bin/sh
# Checks that new programs with claims of their own can be proved and released. A claim on a
# function that calls the scorer brings in some of the package's proofs, whatever it says.
#
# Run this from the project's top after changing any proof. It takes a few minutes.
set -eu
. test/support/new_program.sh

# The claim has nothing to do with the scorer.
expect_release unrelated_claim 'matches 1' <<'END'
import lab/idtrack { Scorer }

fn run() -> u8 {
  claim if succeeds { result == 0 }

  var scorer = Scorer<Int, Int>.new(limit: 1.0)
  scorer.add_frame([(7, 0.0)], [(1, 0.25)], (a, b) => (a - b).abs())
  Console.print("matches {scorer.scores().matches}")
  0
}

fn main() -> u8 { run() }
END

# The claim rests on one of the package's. The ids are records, and the distance could panic.
expect_release relies_on_the_counts 'misses 1' <<'END'
import lab/idtrack { FrameResult, Scorer }

data Tag { camera: Int, number: Int }

fn score(references: [(Text, List<F64>)], reports: [(Tag, Int)]) -> FrameResult<Text, Tag> {
  claim if succeeds { result.matches.size + result.misses.size == references.size }

  var scorer = Scorer<Text, Tag>.new(limit: 1.0)
  scorer.add_frame(references, reports, (row, column) => row[column])
}

fn main() {
  frame = score([("ann", [0.2]), ("bo", [4.0])], [(Tag { camera: 2, number: 1 }, 0)])
  Console.print("misses {frame.misses.size}")
}
END

# The claim rests on the totals. The ids are text, and the distance can fail.
expect_release relies_on_the_totals 'matches 1' <<'END'
import lab/idtrack { Scorer, Scores }

data NegativePlace { place: F64 }

fn apart(reference: F64, report: F64) -> F64 {
  if report < 0.0 { fail NegativePlace { place: report } }
  (reference - report).abs()
}

fn score(references: [(Text, F64)], reports: [(Text, F64)]) -> Scores {
  claim if succeeds { result.matches + result.phantoms == reports.size }

  var scorer = Scorer<Text, Text>.new(limit: 1.0)
  scorer.add_frame(references, reports, apart)
  scorer.scores()
}

fn main() { Console.print("matches {score([("ann", 0.0)], [("1", 0.25)]).matches}") }
END

# The claim rests on what becomes of marked objects. The ids are records, and the distance could panic.
expect_release relies_on_the_marks 'excused 1' <<'END'
import lab/idtrack { MarkedFrameResult, Scorer }

data Tag { camera: Int, number: Int }

fn score(references: [(Text, List<F64>)], reports: [(Tag, Int)]) -> MarkedFrameResult<Text, Tag> {
  claim if succeeds {
    result.matches.size + result.phantoms.size + result.excused.size == reports.size
  }

  var scorer = Scorer<Text, Tag>.new(limit: 1.0)
  scorer.add_marked_frame(references, reports, (row, column) => row[column], ignored: ["ann"])
}

fn main() {
  frame = score([("ann", [0.2]), ("bo", [4.0])], [(Tag { camera: 2, number: 1 }, 0)])
  Console.print("excused {frame.excused.size}")
}
END

# The claim has nothing to do with the scorer, which is given marks and a distance that can fail.
expect_release unrelated_claim_with_marks 'excused 1' <<'END'
import lab/idtrack { Scorer }

data NegativePlace { place: F64 }

fn apart(reference: F64, report: F64) -> F64 {
  if report < 0.0 { fail NegativePlace { place: report } }
  (reference - report).abs()
}

fn run() -> u8 {
  claim if succeeds { result == 0 }

  var scorer = Scorer<Int, Int>.new(limit: 1.0)
  scorer.add_marked_frame([(7, 0.0)], [(1, 0.25), (2, 9.0)], apart, optional: [2])
  Console.print("excused {scorer.scores().excused}")
  0
}

fn main() -> u8 { run() }
END

# The claim rests on the rows' agreeing with the scores. The ids are records, and the distance could panic.
expect_release relies_on_the_rows 'mostly lost 1' <<'END'
import lab/idtrack { ReferenceRow, Scorer, Scores }

data Tag { herd: Int, number: Int }

fn score(references: [(Tag, List<F64>)], reports: [(Int, Int)]) -> (List<ReferenceRow<Tag>>, Scores) {
  claim if succeeds { result.0.sum(row => Int(row.misses)) == result.1.misses }

  var scorer = Scorer<Tag, Int>.new(limit: 1.0)
  scorer.add_frame(references, reports, (row, column) => row[column])
  (scorer.rows(), scorer.scores())
}

fn main() {
  (_, scores) = score([(Tag { herd: 2, number: 1 }, [4.0])], [(1, 0)])
  Console.print("mostly lost {scores.mostly_lost}")
}
END

# Every claim in the package can be proved from what was copied, without proofs/found/.
quietly stet prove deps
echo "the package's own claims: proved"
