#!/bin/sh
# Checks that new programs with claims of their own can be proved and released. A claim on a
# function that calls the scorer brings in some of the package's proofs, whatever it says.
#
# Run this from the project's top after changing any proof. It takes a few minutes.
set -eu
. test/support/new_program.sh

# The claim has nothing to do with the scorer.
expect_release unrelated_claim 'matches 1' <<'END'
import lab/idtrack { Scorer }

fn run() -> u8 {
  claim if succeeds { result == 0 }

  var scorer = Scorer<Int, Int>.new(limit: 1.0)
  scorer.add_frame([(7, 0.0)], [(1, 0.25)], (a, b) => (a - b).abs())
  Console.print("matches {scorer.scores().matches}")
  0
}

fn main() -> u8 { run() }
END
