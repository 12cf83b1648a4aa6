// Draws small random sequences for the other tests. A shot is all that's given for one frame.
import idtrack { Excuse, MarkedFrameResult, Scorer }
import random
import ./helpers { Call, apart }

pub type Objects = List<(Int, F64)>
pub type Pair = (Int, Int)

pub data Shot {
  references: Objects,
  reports: Objects,
  ignored: List<Int> = [],
  optional: List<Int> = [],
}

pub const limit = 1.0
pub const reference_ids: List<Int> = [0, 1, 2]
pub const report_ids: List<Int> = [10, 11, 12, 13]

// The places are few and exact, so that there are many ties, and distances right at the limit.
pub fn random_shots(seed: u64) -> List<Shot> {
  var rng = random.new(seed)
  places = 3 + rng.below(10)
  List.filled_by(20, _ => Shot {
    references: random_objects(edit rng, reference_ids, places),
    reports: random_objects(edit rng, report_ids, places),
  })
}

fn random_objects(edit rng: random.Rng, ids: [Int], places: Int) -> Objects {
  var objects = ids.filter(_ => rng.below(5) > 0).map(id => (id, F64(rng.below(places)) / 2.0))
  rng.shuffle(edit objects)
  objects
}

// Each reference has a place of its own, and is often hidden. The reports are dealt to those places
// afresh in each frame, so that exchanges overlap, and no distances tie.
pub fn tangled_shots(seed: u64, frames: Size) -> List<Shot> {
  var rng = random.new(seed)
  objects = 3 + rng.below(2)
  List.filled_by(frames, _ => {
    var references = List.filled_by(objects, id => (id, F64(id) * 5.0))
    var dealt = copy report_ids[..objects]
    rng.shuffle(edit references)
    rng.shuffle(edit dealt)
    references.truncate(1 + rng.below(objects))
    Shot { references, reports: references.map(((id, place)) => (dealt[id], place)) }
  })
}

// Marks about a third of the ids in each frame, whether or not they're listed there.
pub fn with_marks(shots: [Shot], seed: u64) -> List<Shot> {
  var rng = random.new(~seed)
  shots.map(shot => Shot {
    ..shot,
    ignored: [0, 1, 2, 3].filter(_ => rng.below(3) == 0),
    optional: report_ids.filter(_ => rng.below(3) == 0),
  })
}

// Random shots that this call can take, so with marks for `add_marked_frame`.
pub fn shots_for(call: Call, seed: u64) -> List<Shot> {
  shots = random_shots(seed)
  if call is :add_marked_frame { with_marks(shots, seed) } else { shots }
}

pub fn Shot.add_to(
  self,
  edit scorer: Scorer<Int, Int>,
  call: Call,
) -> ignorable MarkedFrameResult<Int, Int> {
  call.add(edit scorer, @references, @reports, apart, @ignored, @optional)
}

// The frame as if the ignored references and these reports hadn't been listed.
pub fn Shot.without(self, excused: [Excuse<Int, Int>]) -> Shot {
  Shot {
    references: @references.filter(object => not @ignored.has(object.0)),
    reports: @reports.filter(object => excused.all(excuse => excuse.report != object.0)),
  }
}

// The matches and the excuses by a reference, in the order of the references.
pub fn Shot.assigned(self, frame: MarkedFrameResult<Int, Int>) -> List<Pair> {
  taken = frame.excused.filter_map(excuse => excuse.reference.map(id => (id, excuse.report)))
  (pairs_of(frame) + taken).sorted_by(
    pair => @references.find_where(object => object.0 == pair.0) else -1
  )
}

pub fn pairs_of(frame: MarkedFrameResult<Int, Int>) -> List<Pair> {
  frame.matches.map(found => (found.reference, found.report))
}
