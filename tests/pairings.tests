import ./helpers { LineScorer, add, pairs }

test "a closer newcomer doesn't break a pairing" {
  var scorer = LineScorer.new(1.0)
  add(edit scorer, "a@0 | 1@0")
  expect pairs(add(edit scorer, "a@0 | 2@0 1@1")) == "a1"
  expect pairs(add(edit scorer, "b@1 a@0 | 1@1")) == "a1"
}

test "a pairing is kept even if breaking it would make one more match" {
  var scorer = LineScorer.new(1.0)
  add(edit scorer, "a@0 | 1@0")
  expect pairs(add(edit scorer, "a@0 b@2 | 1@1 2@-1")) == "a1"
}

test "a pairing that goes beyond the limit gives way" {
  var scorer = LineScorer.new(1.0)
  add(edit scorer, "a@0 | 1@0")
  expect pairs(add(edit scorer, "a@0 | 1@1.5 2@1")) == "a2"
  expect pairs(add(edit scorer, "a@0 | 1@0 2@1")) == "a2"
  expect scorer.is_paired("a", 2) and not scorer.is_paired("a", 1)
}

test "a pairing outlasts a gap" {
  var scorer = LineScorer.new(1.0)
  add(edit scorer, "a@0 | 1@0")
  add(edit scorer, each("|", "a@0 |", "| 1@0", "a@0 | 1@9"))
  expect pairs(add(edit scorer, "a@0 | 2@0 1@1")) == "a1"
}

test "a report that has moved on belongs to its latest reference" {
  var scorer = LineScorer.new(1.0)
  add(edit scorer, "a@0 | 1@0")
  add(edit scorer, "b@5 | 1@5")
  expect not scorer.is_paired("a", 1)
  expect pairs(add(edit scorer, "a@0 b@1 | 1@0")) == "b1"
}

test "a carried report isn't offered to the rest" {
  var scorer = LineScorer.new(2.0)
  add(edit scorer, "a@0 | 1@0")
  expect pairs(add(edit scorer, "a@0 b@1 | 1@1 2@3")) == "a1 b2"
}

test "ids that were never seen aren't paired" { expect not LineScorer.new(1.0).is_paired("a", 1) }
