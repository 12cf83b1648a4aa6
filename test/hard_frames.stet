// Times the frames that are hardest to assign, and checks that each gets the least total distance.
// Every object is new, every pair is within the limit, and all the references prefer the same few
// reports, so each one that's added moves most of the others.
import graph
import idtrack { Scorer }
import random

const objects = 1_000

data WrongTotal { name: Text, found: F64, least: Int }

// `distances` has a row for each reference. They're whole numbers, so their sums are exact.
fn expect_total(name: Str, distances: [u32], least: Int) {
  var scorer = Scorer<Int, Int>.new(F64.infinity())
  references =
    List.filled_by(objects, id => (id, distances[id * objects..][..objects].map(cell => F64(cell))))
  reports = List.filled_by(objects, id => (id, id))
  start = Clock.monotonic()
  scorer.add_frame(references, reports, (row, column) => row.get(column) else F64.nan())
  Console.print("{name}: {Clock.monotonic() - start}")

  found = scorer.scores().total_distance
  if found != F64(least) { fail WrongTotal { name, found, least } }
}

// The references are scattered over a square, and the reports over the next square along.
fn neighboring_squares() {
  width = 1e9
  var rng = random.new(3)
  references = List.filled_by(objects, _ => (rng.float() * width, rng.float() * width))
  reports = List.filled_by(objects, _ => ((1.0 + rng.float()) * width, rng.float() * width))
  distances = references.flat_map(a => reports.map(b => {
    u32((a.0 - b.0).hypot(a.1 - b.1).to_int() else panic("it's finite"))
  }))

  var least = 0
  for row, partner in graph.min_cost_assignment(objects, objects, distances) {
    if partner is some(column) { least += distances[row * objects + column] }
  }

  expect_total("neighboring squares", distances, least)
}

// The gaps of any full matching have the same sum, so their squares are least when they're equal.
fn squared_gaps() {
  distances = List.filled_by(objects * objects, cell => {
    gap = cell / objects + objects - cell % objects
    u32(gap * gap)
  })

  expect_total("squared gaps", distances, objects * objects * objects)
}

fn main() {
  neighboring_squares()
  squared_gaps()
}
