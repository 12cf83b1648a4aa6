// Checks that large frames get the least total distance, when they have many near ties that a far
// larger distance could round away.
import idtrack { Scorer }

data NotLeast { name: Text, excess: F64 }

// Each group has a report at 0, and references at `far`, at `near` and at 1, which is the best.
fn far_near_and_best(groups: Size, far: F64, near: F64) {
  places = [far, near, 1.0]
  references = List.filled_by(3 * groups, id => (id, (id / 3, places[id % 3])))
  reports = List.filled_by(groups, group => (group, group))

  var scorer = Scorer<Int, Int>.new(F64.infinity())
  scorer.add_frame(references, reports, ((group, place), report) => {
    if group == report { place } else { F64.infinity() }
  })

  excess = scorer.scores().total_distance / F64(groups) - 1.0
  if excess.abs() > 1e-11 { fail NotLeast { name: "{groups} groups", excess } }
}

fn main() {
  far_near_and_best(1_000, far: 1e6, near: 1.00000000005)
  far_near_and_best(10_000, far: 1e7, near: 1.0000000009)
}
