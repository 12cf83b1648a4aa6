// Renaming the ids changes nothing but the names.
import idtrack { Excuse, MarkedFrameResult, Match, ReferenceRow, Scorer }
import random
import ./helpers { Call, apart }
import ./shots { Shot, limit, pairs_of, random_shots, report_ids, shots_for }

test "renaming the reports changes nothing but the names" (seed: u64) {
  var rng = random.new(seed), shuffled = report_ids
  rng.shuffle(edit shuffled)

  call = each(Call.all)
  expect_only_names_change(shots_for(call, seed), call, id => shuffled[id - 10])
  expect_only_names_change(shots_for(call, seed), call, id => "#{shuffled[id - 10]}")
}

fn expect_only_names_change<Name: Key + Copy + Owned>(
  shots: [Shot],
  call: Call,
  name: fn(Int) -> Name,
) {
  var plain = Scorer<Int, Int>.new(limit), renamed = Scorer<Int, Name>.new(limit)
  for shot in shots {
    expected = shot.add_to(edit plain, call)
    reports = shot.reports.map(((id, place)) => (name(id), place))
    optional = shot.optional.map(id => name(id))
    found = call.add(edit renamed, shot.references, reports, apart, shot.ignored, optional)
    expect found == MarkedFrameResult<Int, Name> {
      matches: expected.matches.map(each => {
        Match { reference: each.reference, report: name(each.report), distance: each.distance }
      }),
      misses: expected.misses,
      phantoms: expected.phantoms.map(id => name(id)),
      excused: expected.excused.map(each => {
        Excuse { report: name(each.report), reference: each.reference }
      }),
    }
  }

  expect renamed.scores() == plain.scores()
  expect renamed.rows() == plain.rows()
  expect renamed.pair_tracks().pairs.map(pair => (pair.reference, pair.report))
    == plain.pair_tracks().pairs.map(pair => (pair.reference, name(pair.report)))
}

test "renaming the references changes nothing but the names" (seed: u64) {
  var plain = Scorer<Int, Int>.new(limit), renamed = Scorer<Int, Int>.new(limit)
  for shot in random_shots(seed) {
    references = shot.references.map(((id, place)) => (2 - id, place))
    expected = pairs_of(shot.add_to(edit plain, :add_frame))
    found = pairs_of(Shot { ..shot, references }.add_to(edit renamed, :add_frame))
    expect found == expected.map(((reference, report)) => (2 - reference, report))
  }

  expect renamed.scores() == plain.scores()
  expect renamed.rows()
    == plain.rows().map(row => ReferenceRow { ..row, reference: 2 - row.reference })
  expect renamed.pair_tracks().pairs.map(pair => (pair.reference, pair.report))
    == plain.pair_tracks().pairs.map(pair => (2 - pair.reference, pair.report))
}

test "the references under other names get a perfect score" (seed: u64) {
  var scorer = Scorer<Int, Int>.new(limit)
  for shot in random_shots(seed) {
    scorer.add_frame(shot.references, shot.references.map(((id, place)) => (2 - id, place)), apart)
  }

  expect scorer.timeline().is_empty()
  expect scorer.scores().accuracy() == 1.0 and scorer.pair_tracks().f1() == 1.0
}
