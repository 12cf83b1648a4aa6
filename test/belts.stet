// Checks that whole tracks are paired quickly when many parcels pass objects that are stuck.
import idtrack { Scorer, TrackPair, TrackPairing }
import random

type Object = (Int, F64)

data WrongPairs { name: Text }
data TooSlow { name: Text, adding: Duration, pairing: Duration }

fn apart(a: F64, b: F64) -> F64 { (a - b).abs() }

// Adds a belt's frames and pairs its tracks. The time to add them grows in step with the parcels,
// so it's a yardstick on any machine. The spare second is for a busy one.
fn pair_in_time<E>(
  name: Str,
  add_frames: fn(edit Scorer<Int, Int>) fails E,
) -> TrackPairing<Int, Int> {
  var scorer = Scorer<Int, Int>.new(1.0)
  start = Clock.monotonic()
  add_frames(edit scorer)
  added = Clock.monotonic()
  tracks = scorer.pair_tracks()

  (adding, pairing) = (added - start, Clock.monotonic() - added)
  Console.print("{name}: added in {adding}, and paired in {pairing}")
  if pairing > adding * 2 + 1s { fail TooSlow { name, adding, pairing } }
  tracks
}

// Parcels go from 0 to 9 one at a time, and the tracker follows each perfectly.
fn perfect_belt(parcels: Size, stuck_references: [Object], stuck_reports: [Object], f1: F64) {
  name = "{parcels} parcels, past {stuck_references} | {stuck_reports}"
  tracks = pair_in_time(
    name,
    scorer => for parcel in 1..=parcels {
      for place in 0..10 {
        moving: List<Object> = [(parcel, F64(place))]
        scorer.add_frame(moving + stuck_references, moving + stuck_reports, apart)
      }
    },
  )

  expected = List.filled_by(parcels, index => {
    TrackPair { reference: index + 1, report: index + 1, shared_frames: 10 }
  })

  if tracks.pairs != expected or tracks.f1() != f1 { fail WrongPairs { name } }
}

// Draws a belt with up to three stuck objects on each side, and passes each frame to `add`. Parcels
// may pause, and the tracker may lose them, change their ids partway or reuse ids. So a stuck
// object can share fewer frames with a track than its parcel does, or as many, or more.
fn draw_belt<E>(seed: u64, add: fn([Object], [Object]) fails E) {
  var rng = random.new(seed)
  length = 3 + rng.below(8)
  stuck_references = List.filled_by(rng.below(4), index => (-1 - index, F64(rng.below(length))))
  stuck_reports = List.filled_by(rng.below(4), index => (-1 - index, F64(rng.below(length))))
  longest_pause = rng.below(3)
  percent_lost = 30 * rng.below(3)
  new_id_at = 1 + rng.below(2 * length)
  parcels = 50_000
  report_ids = if rng.below(4) == 0 { 100 } else { parcels }

  for parcel in 0..parcels {
    is_lost = rng.below(100) < percent_lost
    for place in 0..length {
      var references = stuck_references + [(parcel, F64(place))], reports = copy stuck_reports
      id = if place < new_id_at { parcel } else { parcel + 1 }
      if not is_lost { reports.push((id % report_ids, F64(place))) }
      for _ in 0..=rng.below(longest_pause + 1) { add(references, reports) }
    }
  }
}

// With its sides exchanged, a belt is paired by other steps, and has to share as many frames.
fn random_belt(seed: u64) {
  name = "belt {seed}"
  tracks = pair_in_time(name, scorer => {
    draw_belt(seed, (references, reports) => scorer.add_frame(references, reports, apart))
  })

  exchanged = pair_in_time("{name}, with its sides exchanged", scorer => {
    draw_belt(seed, (references, reports) => scorer.add_frame(reports, references, apart))
  })

  if tracks.shared_frames() != exchanged.shared_frames() { fail WrongPairs { name } }
}

fn main() {
  for seed in 0..20 { random_belt(u64(seed)) }
  for parcels in [50_000, 200_000] {
    perfect_belt(parcels, [(0, 5.0)], [], f1: 2.0 / 3.0)
    perfect_belt(parcels, [(0, 5.0)], [(0, 8.0)], f1: 0.5)
    perfect_belt(parcels, [], [(0, 5.0)], f1: 2.0 / 3.0)
  }
}
