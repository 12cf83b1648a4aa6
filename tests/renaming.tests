// Renaming the ids changes nothing but the names.
import idtrack { Excuse, MarkedFrameResult, Match, ReferenceRow, Scorer }
import random
import ./helpers { apart }
import ./shots { Shot, limit, pairs_of, random_shots, report_ids, with_marks }

test "renaming the reports changes nothing but the names" (seed: u64) {
  var rng = random.new(seed), names = report_ids
  rng.shuffle(edit names)

  var plain = Scorer<Int, Int>.new(limit), renamed = Scorer<Int, Text>.new(limit)
  for shot in random_shots(seed) {
    reports = shot.reports.map(((id, place)) => ("#{names[id - 10]}", place))
    expected = plain.add_frame(shot.references, shot.reports, apart).matches
    found = renamed.add_frame(shot.references, reports, apart).matches
    expect found.map(each => (each.reference, each.report))
      == expected.map(each => (each.reference, "#{names[each.report - 10]}"))
  }

  expect renamed.scores() == plain.scores()
  expect renamed.rows() == plain.rows()
  expect renamed.pair_tracks().pairs.map(pair => (pair.reference, pair.report))
    == plain.pair_tracks().pairs.map(pair => (pair.reference, "#{names[pair.report - 10]}"))
}

test "renaming the reports changes nothing but the names when objects are marked" (seed: u64) {
  var rng = random.new(seed), names = report_ids
  rng.shuffle(edit names)

  var plain = Scorer<Int, Int>.new(limit), renamed = Scorer<Int, Int>.new(limit)
  for shot in with_marks(random_shots(seed), seed) {
    expected = shot.add_to(edit plain)
    found = Shot {
      ..shot,
      reports: shot.reports.map(((id, place)) => (names[id - 10], place)),
      optional: shot.optional.map(id => names[id - 10]),
    }.add_to(edit renamed)

    expect found == MarkedFrameResult<Int, Int> {
      matches: expected.matches.map(each => Match { ..each, report: names[each.report - 10] }),
      misses: expected.misses,
      phantoms: expected.phantoms.map(id => names[id - 10]),
      excused: expected.excused.map(each => Excuse { ..each, report: names[each.report - 10] }),
    }
  }

  expect renamed.scores() == plain.scores()
  expect renamed.rows() == plain.rows()
  expect renamed.pair_tracks().pairs.map(pair => (pair.reference, pair.report))
    == plain.pair_tracks().pairs.map(pair => (pair.reference, names[pair.report - 10]))
}

test "renaming the references changes nothing but the names" (seed: u64) {
  var plain = Scorer<Int, Int>.new(limit), renamed = Scorer<Int, Int>.new(limit)
  for shot in random_shots(seed) {
    references = shot.references.map(((id, place)) => (2 - id, place))
    expected = pairs_of(plain.add_frame(shot.references, shot.reports, apart))
    found = pairs_of(renamed.add_frame(references, shot.reports, apart))
    expect found == expected.map(((reference, report)) => (2 - reference, report))
  }

  expect renamed.scores() == plain.scores()
  expect renamed.rows()
    == plain.rows().map(row => ReferenceRow { ..row, reference: 2 - row.reference })
  expect renamed.pair_tracks().pairs.map(pair => (pair.reference, pair.report))
    == plain.pair_tracks().pairs.map(pair => (2 - pair.reference, pair.report))
}

test "the references under other names get a perfect score" (seed: u64) {
  var scorer = Scorer<Int, Int>.new(limit)
  for shot in random_shots(seed) {
    scorer.add_frame(shot.references, shot.references.map(((id, place)) => (2 - id, place)), apart)
  }

  expect scorer.timeline().is_empty()
  expect scorer.scores().accuracy() == 1.0 and scorer.pair_tracks().f1() == 1.0
}
