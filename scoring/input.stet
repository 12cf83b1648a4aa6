// Checks what the caller gives for a frame, and measures which pairs could match.
import json { Json }
import ./problem { Option, offers }

// Why a frame was refused. The numbers are indexes in the lists that were passed.
pub type FrameError =
  | repeated_reference(Size)
  | repeated_report(Size)
  | invalid_distance(InvalidDistance)

pub data InvalidDistance { reference: Size, report: Size, distance: F64 }

FrameError is Json

FrameError is Shown {
  fn text(self) -> Text {
    match self {
      :repeated_reference(index) => "reference {index} has the same id as an earlier one"
      :repeated_report(index) => "report {index} has the same id as an earlier one"
      :invalid_distance(pair) => "the distance from reference {pair.reference} to report "
        + "{pair.report} is {pair.distance}, and has to be 0 or more"
    }
  }
}

// Lists the reports that are within the limit of each reference, with their distances. It refuses a
// repeated reference, then a repeated report, and then the first bad distance.
pub fn check_and_measure<ReferenceId: Key + Copy, ReportId: Key + Copy, Reference, Report, E>(
  references: [(ReferenceId, Reference)],
  reports: [(ReportId, Report)],
  limit: F64,
  distance: fn(Reference, Report) -> F64 fails E,
) -> List<List<Option>> fails FrameError | E {
  // This one doesn't name `distance`, so it can be proved for a user's that fails or has effects.
  claim if succeeds {
    has_distinct_ids(references) and has_distinct_ids(reports) and result.size == references.size
  }

  claim succeeds
    == (has_distinct_ids(references)
      and has_distinct_ids(reports)
      and references.all(
        reference => reports.all(report => distance(reference.1, report.1) >= 0.0)
      ))

  claim if succeeds {
    every row, reference in references {
      identical(
        result[row],
        within_limit(reports.map(report => distance(reference.1, report.1)), limit),
      )
    }
  }

  if find_repeat(references) is some(index) { fail FrameError.repeated_reference(index) }
  if find_repeat(reports) is some(index) { fail FrameError.repeated_report(index) }

  var options = List<List<Option>>()
  for row, reference in references {
    invariant options.size == row and every done in 0..row {
      identical(
        options[done],
        within_limit(reports.map(report => distance(references[done].1, report.1)), limit),
      )
    }

    var nearby = List<Option>()
    for column, report in reports {
      cost = distance(reference.1, report.1)

      // A NaN would pass for a miss, and a negative distance for a match, with no sign of the bug.
      if cost.is_nan() or cost < 0.0 {
        fail FrameError.invalid_distance(InvalidDistance {
          reference: row,
          report: column,
          distance: cost,
        })
      }

      if cost <= limit and cost.is_finite() { nearby.push(Option { column, cost }) }
    }

    options.push(nearby)
  }

  options
}

// Returns the index of the first object whose id was listed before.
fn find_repeat<Id: Key + Copy, Value>(objects: [(Id, Value)]) -> Size? {
  claim if result is none { has_distinct_ids(objects) }
  claim if result is some(index) {
    index < objects.size and any earlier in 0..index { objects[earlier].0 == objects[index].0 }
  }

  var seen = Set<Id>()
  for index, object in objects {
    invariant every id in seen {
      any earlier in 0..index { objects[earlier].0 == id }
    }

    if not seen.add(object.0) { return index }
  }

  none
}

// The options of a reference that has these distances to the reports.
pub spec fn within_limit(distances: [F64], limit: F64) -> [Option] {
  require distances.size <= 1 << 56

  claim every option in result {
    option.column < distances.size
      and identical(option.cost, distances[option.column])
      and is_within(option.cost, limit)
  }

  claim every column, distance in distances {
    if is_within(distance, limit) { offers(result, column) }
  }

  cost = distances.last() else return []
  column = distances.size - 1
  before = within_limit(distances[..column], limit)
  if is_within(cost, limit) { before + [Option { column, cost }] } else { before }
}

pub spec fn has_distinct_ids<Id: Exact + Equal, Value: Exact>(objects: [(Id, Value)]) -> Bool {
  every later in 0..objects.size {
    every earlier in 0..later { objects[earlier].0 != objects[later].0 }
  }
}

pub spec fn is_within(distance: F64, limit: F64) -> Bool {
  distance <= limit and distance < F64.infinity()
}
