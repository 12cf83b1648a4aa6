// Checks that whole tracks are paired quickly when many parcels pass objects that are stuck.
import idtrack { Scorer, TrackPair, TrackPairing }

type Object = (Int, F64)

data WrongPairs { name: Text }
data TooSlow { name: Text, adding: Duration, pairing: Duration }

fn apart(a: F64, b: F64) -> F64 { (a - b).abs() }

// Adds a belt's frames and pairs its tracks. The time to add them grows in step with the parcels,
// so it's a yardstick on any machine. The spare second is for a busy one.
fn pair_in_time<E>(
  name: Str,
  add_frames: fn(edit Scorer<Int, Int>) fails E,
) -> TrackPairing<Int, Int> {
  var scorer = Scorer<Int, Int>.new(1.0)
  start = Clock.monotonic()
  add_frames(edit scorer)
  added = Clock.monotonic()
  tracks = scorer.pair_tracks()

  (adding, pairing) = (added - start, Clock.monotonic() - added)
  Console.print("{name}: added in {adding}, and paired in {pairing}")
  if pairing > adding * 2 + 1s { fail TooSlow { name, adding, pairing } }
  tracks
}

// Parcels go from 0 to 9 one at a time, and the tracker follows each perfectly.
fn perfect_belt(parcels: Size, stuck_references: [Object], stuck_reports: [Object], f1: F64) {
  name = "{parcels} parcels, past {stuck_references} | {stuck_reports}"
  tracks = pair_in_time(
    name,
    scorer => for parcel in 1..=parcels {
      for place in 0..10 {
        moving: List<Object> = [(parcel, F64(place))]
        scorer.add_frame(moving + stuck_references, moving + stuck_reports, apart)
      }
    },
  )

  expected = List.filled_by(parcels, index => {
    TrackPair { reference: index + 1, report: index + 1, shared_frames: 10 }
  })

  if tracks.pairs != expected or tracks.f1() != f1 { fail WrongPairs { name } }
}

fn main() {
  for parcels in [50_000, 200_000] {
    perfect_belt(parcels, [(0, 5.0)], [], f1: 2.0 / 3.0)
    perfect_belt(parcels, [(0, 5.0)], [(0, 8.0)], f1: 0.5)
    perfect_belt(parcels, [], [(0, 5.0)], f1: 2.0 / 3.0)
  }
}
