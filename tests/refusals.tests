// A frame that's refused changes nothing.
import idtrack { MarkedFrameResult, Scorer }
import ./helpers { Call, apart }
import ./shots { Shot, limit, random_shots, shots_for }

data OffTheLine {}

fn apart_on_the_line(a: F64, b: F64) -> F64 {
  if b < 0.0 { fail OffTheLine {} }
  apart(a, b)
}

fn add_on_the_line(
  edit scorer: Scorer<Int, Int>,
  shot: Shot,
  call: Call,
) -> MarkedFrameResult<Int, Int> {
  call.add(
    edit scorer,
    shot.references,
    shot.reports,
    apart_on_the_line,
    shot.ignored,
    shot.optional,
  )
}

test "frames whose distance function fails leave no trace" (seed: u64) {
  call = each(Call.all)
  var plain = Scorer<Int, Int>.new(limit), troubled = Scorer<Int, Int>.new(limit)
  others = random_shots(seed +% 1)
  for index, shot in shots_for(call, seed) {
    // The failure comes last in its row, after some distances have been measured.
    bad = Shot {
      references: others[index].references + [(7, 0.0)],
      reports: others[index].reports + [(17, -1.0)],
      ignored: if call is :add_marked_frame { [7] } else { [] },
      optional: if call is :add_marked_frame { [17] } else { [] },
    }

    expect add_on_the_line(edit troubled, bad, call) fails OffTheLine {}
    expect add_on_the_line(edit troubled, shot, call) == shot.add_to(edit plain, call)
  }

  expect troubled.scores() == plain.scores()
  expect troubled.rows() == plain.rows()
  expect troubled.timeline() == plain.timeline()
  expect troubled.pair_tracks() == plain.pair_tracks()
}
