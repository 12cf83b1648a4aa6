// A frame that's refused changes nothing.
import idtrack { Scorer }
import ./helpers { apart }
import ./shots { limit, random_shots, with_marks }

data OffTheLine {}

fn apart_on_the_line(a: F64, b: F64) -> F64 {
  if b < 0.0 { fail OffTheLine {} }
  apart(a, b)
}

test "frames whose distance function fails leave no trace" (seed: u64) {
  var plain = Scorer<Int, Int>.new(limit), troubled = Scorer<Int, Int>.new(limit)
  others = random_shots(seed +% 1)
  for index, shot in random_shots(seed) {
    // The failure comes last in its row, after some distances have been measured.
    expect troubled.add_frame(
      others[index].references + [(7, 0.0)],
      others[index].reports + [(17, -1.0)],
      apart_on_the_line,
    ) fails OffTheLine {}

    expect troubled.add_frame(shot.references, shot.reports, apart_on_the_line)
      == plain.add_frame(shot.references, shot.reports, apart)
  }

  expect troubled.scores() == plain.scores()
  expect troubled.rows() == plain.rows()
  expect troubled.timeline() == plain.timeline()
  expect troubled.pair_tracks() == plain.pair_tracks()
}

test "marked frames whose distance function fails leave no trace" (seed: u64) {
  var plain = Scorer<Int, Int>.new(limit), troubled = Scorer<Int, Int>.new(limit)
  others = random_shots(seed +% 1)
  for index, shot in with_marks(random_shots(seed), seed) {
    expect troubled.add_marked_frame(
      others[index].references + [(7, 0.0)],
      others[index].reports + [(17, -1.0)],
      apart_on_the_line,
      ignored: [7],
      optional: [17],
    ) fails OffTheLine {}

    expect shot.add_to(edit troubled) == shot.add_to(edit plain)
  }

  expect troubled.scores() == plain.scores()
  expect troubled.rows() == plain.rows()
  expect troubled.timeline() == plain.timeline()
  expect troubled.pair_tracks() == plain.pair_tracks()
}
