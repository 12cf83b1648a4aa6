// Either call refuses the same frames, and a frame that's refused changes nothing.
import idtrack { FrameError, InvalidDistance, MarkedFrameResult, Scorer }
import ./helpers { Call, LineScorer, add, apart }
import ./shots { Shot, limit, random_shots, shots_for }

fn expect_first_faults(edit scorer: LineScorer, call: Call) {
  expect add(edit scorer, "a@NaN b@5 a@9 | 1@0 1@5", call) fails FrameError.repeated_reference(2)
  expect add(edit scorer, "a@NaN b@5 | 1@0 1@5", call) fails FrameError.repeated_report(1)
  expect add(edit scorer, "a@0 b@NaN | 1@0 2@NaN", call) fails FrameError.invalid_distance(
    InvalidDistance { reference: 0, report: 1, .. }
  )
}

test "a frame with several faults gets the same refusal from either call" {
  var scorer = LineScorer.new(1.0)
  expect_first_faults(edit scorer, each(Call.all))
}

test "a refused frame takes no number" {
  call = each(Call.all)
  var scorer = LineScorer.new(1.0)
  add(edit scorer, "a@0 |", call)
  expect_first_faults(edit scorer, call)
  add(edit scorer, "a@0 |", call)

  expect scorer.scores().frames == 2 and scorer.scores().misses == 2
  expect scorer.timeline().map(event => "{event}") == ["frames 0-1: a is missed"]
}

data OffTheLine {}

fn apart_on_the_line(a: F64, b: F64) -> F64 {
  if b < 0.0 { fail OffTheLine {} }
  apart(a, b)
}

fn add_on_the_line(
  edit scorer: Scorer<Int, Int>,
  shot: Shot,
  call: Call,
) -> MarkedFrameResult<Int, Int> {
  call.add(
    edit scorer,
    shot.references,
    shot.reports,
    apart_on_the_line,
    shot.ignored,
    shot.optional,
  )
}

test "frames whose distance function fails leave no trace" (seed: u64) {
  call = each(Call.all)
  var plain = Scorer<Int, Int>.new(limit), troubled = Scorer<Int, Int>.new(limit)
  others = random_shots(seed +% 1)
  for index, shot in shots_for(call, seed) {
    // The failure comes last in its row, after some distances have been measured.
    bad = Shot {
      references: others[index].references + [(7, 0.0)],
      reports: others[index].reports + [(17, -1.0)],
      ignored: if call is :add_marked_frame { [7] } else { [] },
      optional: if call is :add_marked_frame { [17] } else { [] },
    }

    expect add_on_the_line(edit troubled, bad, call) fails OffTheLine {}
    expect add_on_the_line(edit troubled, shot, call) == shot.add_to(edit plain, call)
  }

  expect troubled.scores() == plain.scores()
  expect troubled.rows() == plain.rows()
  expect troubled.timeline() == plain.timeline()
  expect troubled.pair_tracks() == plain.pair_tracks()
}
