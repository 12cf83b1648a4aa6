// A frame whose ids have been replaced by track numbers. Tracks are numbered in the order that they
// first appear, so nothing that's decided from a Frame can depend on what the ids are.
import ./assignment
import ./input { has_distinct_ids }
import ./matching { Matching, paired_rows }
import ./problem { Option, is_allowed, is_choice, is_largest, is_maximal, offers }

part proofs/carrying

pub data Frame {
  // The track of each row, and of each column.
  references: List<Size>,
  reports: List<Size>,
  // For each row, the columns that are within the limit.
  options: List<List<Option>>,
  // How many references and reports have been left out of it by their marks.
  ignored: Size = 0,
  excused: Size = 0,
} where options.size == references.size

// Returns each object's track number, which is its id's position in `known`. A new id is lent a
// number that no known id has, until `add_new_tracks` gives it its own.
pub fn peek_at_tracks<Id: Key + Copy + Owned, Value>(
  known: Set<Id>,
  objects: [(Id, Value)],
) -> List<Size> {
  claim are_peeked(objects, result, known)

  List.filled_by(objects.size, index => known.position(objects[index].0) else (known.size + index))
}

// Adds the objects' new ids to `known`, and replaces the numbers that they were lent in `tracks`.
pub fn add_new_tracks<Id: Key + Copy + Owned, Value>(
  edit known: Set<Id>,
  objects: [(Id, Value)],
  edit tracks: List<Size>,
) {
  spec is_valid = has_distinct_ids(objects) and are_known_or_lent(objects, old tracks, old known)

  claim tracks.size == old tracks.size
  claim if is_valid { are_numbered(objects, tracks, known) }
  claim every id in old known { known.position(id) == (old known).position(id) }
  claim if is_valid { known.keys() == with_new_ids((old known).keys(), objects) }

  first_lent = known.size
  for index, object in objects {
    invariant if is_valid {
      known.keys() == with_new_ids((old known).keys(), objects[..index])
    }

    invariant if is_valid {
      every other, each in objects {
        if other < index {
          known.position(each.0) == tracks[other]
        } else {
          tracks[other] == (old tracks)[other] and known.has(each.0) == (old known).has(each.0)
        }
      }
    }

    if tracks[index] >= first_lent {
      tracks[index] = known.size
      known.add(object.0)
    }
  }
}

// Matches rows with columns. `pairings` is between tracks, and each one that's within the limit is
// kept. The objects that are left are assigned at least cost. A new track needn't be in `pairings`.
// Ignored rows take part as equals, but the rounding of their distances is kept from the others'.
pub fn Frame.match_objects(self, pairings: Matching, is_ignored: [Bool] = []) -> Matching {
  claim result.has_shape(@references.size, @reports.size)
  claim is_allowed(result, @options)
  claim if @is_valid() { @keeps(pairings, result) }
  claim is_maximal(result, @options)
  claim if @is_valid() { @has_most_matches(pairings, result) }

  carried = @carry(pairings)
  remaining = List.filled_by(@options.size, row => {
    if carried.column_of[row] is not none { return [] }
    @options[row].filter(option => carried.row_of[option.column] is none)
  })

  spec open_options = remaining
  var matching = assignment.solve_for_rest(remaining, @reports.size, is_ignored)
  spec solved = matching
  prove every row, partner in solved.column_of {
    if partner is some(column) {
      carried.column_of[row] is none and carried.row_of[column] is none
    }
  }

  prove every row, nearby in @options {
    every option in nearby {
      if carried.column_of[row] is none and carried.row_of.get(option.column) is some(none) {
        offers(open_options[row], option.column)
      }
    }
  }

  for row, partner in carried.column_of {
    invariant every other, held in matching.column_of {
      held
        == if other < row and carried.column_of[other] is not none {
          carried.column_of[other]
        } else {
          solved.column_of[other]
        }
    }

    invariant matching.has_shape(@references.size, @reports.size) and is_allowed(matching, @options)
    invariant every done in 0..row {
      if carried.column_of[done] is some(column) { matching.column_of[done] == column }
    }

    invariant matching.size
      == solved.size + carried.column_of[..row].count(held => held is not none)

    if partner is some(column) { matching.pair(row, column) }
  }

  prove every pairs: List<(Size, Size)> {
    if @is_valid() and @is_rival(pairings, pairs) { pairs.size <= matching.size }
  } by {
    rival_is_no_larger(self, pairings, pairs, carried, open_options, solved)
  }

  matching
}

fn Frame.carry(self, pairings: Matching) -> Matching {
  claim result.has_shape(@references.size, @reports.size)
  claim is_allowed(result, @options)
  claim if @is_valid() { @keeps(pairings, result) }
  claim @only_keeps(pairings, result)

  var carried = Matching.new(@references.size, @reports.size)
  for row, reference in @references {
    some(some(report)) = pairings.column_of.get(reference) else continue
    if @options[row].first_where(option => @reports[option.column] == report) is some(option) {
      carried.pair(row, option.column)
    }
  }

  carried
}

// Makes each of this frame's matches a pairing. That ends any other pairing that its tracks had.
pub fn Frame.update_pairings(self, matching: Matching, edit pairings: Matching) {
  claim pairings.has_shape(old pairings.column_of.size, old pairings.row_of.size)
  claim if @fits(matching) { @leads_to(matching, old pairings, pairings) }

  for row, partner in matching.column_of {
    if partner is some(column) { pairings.pair(@references[row], @reports[column]) }
  }
}

// For each column, the nearest row that's within the limit. The first one wins a tie.
pub fn Frame.nearest_rows(self) -> List<Size?> {
  claim result.size == @reports.size
  claim every column, row in result { (row is not none) == is_near_any(@options, column) }

  var nearest: List<Size?> = List.filled(@reports.size, none)
  var distances = List.filled(@reports.size, F64.infinity())
  for row, nearby in @options {
    invariant nearest.size == @reports.size and distances.size == @reports.size

    for index, option in nearby {
      invariant every column, found in nearest {
        (found is not none)
            == (is_near_any(@options[..row], column) or is_near(nearby[..index], column))
          and if found is none {
            distances[column] == F64.infinity()
          } else {
            distances[column] < F64.infinity()
          }
      }

      if option.cost < distances[option.column] {
        distances[option.column] = option.cost
        nearest[option.column] = row
      }
    }
  }

  nearest
}

// Whether these are the very numbers that `peek_at_tracks` gives.
pub spec fn are_peeked<Id: Key + Copy + Owned, Value>(
  objects: [(Id, Value)],
  tracks: [Size],
  known: Set<Id>,
) -> Bool {
  tracks.size == objects.size and every index, object in objects {
    tracks[index] == (known.position(object.0) else (known.size + index))
  }
}

// Whether each known id has its own number, and each new one has a number that no known id has.
pub spec fn are_known_or_lent<Id: Key + Copy + Owned, Value>(
  objects: [(Id, Value)],
  tracks: [Size],
  known: Set<Id>,
) -> Bool {
  tracks.size == objects.size and every index, object in objects {
    if known.position(object.0) is some(track) {
      tracks[index] == track
    } else {
      tracks[index] >= known.size
    }
  }
}

// Whether every id has its own number.
pub spec fn are_numbered<Id: Key + Copy + Owned, Value>(
  objects: [(Id, Value)],
  tracks: [Size],
  ids: Set<Id>,
) -> Bool {
  tracks.size == objects.size
    and every index, object in objects { ids.position(object.0) == tracks[index] }
}

// The known ids, followed by the objects' other ids in the order that they appear.
pub spec fn with_new_ids<Id: Exact + Equal, Value: Exact>(
  known: [Id],
  objects: [(Id, Value)],
) -> [Id] {
  last = objects.last() else return known
  before = with_new_ids(known, objects[..objects.size - 1])
  if before.has(last.0) { before } else { before + [last.0] }
}

pub spec fn Frame.is_valid(self) -> Bool { are_distinct(@references) and are_distinct(@reports) }

// Whether the frame is valid, and the matching has its rows and columns.
pub spec fn Frame.fits(self, matching: Matching) -> Bool {
  @is_valid() and matching.has_shape(@references.size, @reports.size)
}

// Whether these two objects' tracks are paired, and the objects are within the limit.
pub spec fn Frame.is_carried(self, pairings: Matching, row: Int, column: Int) -> Bool {
  @references.get(row) is some(reference)
    and @reports.get(column) is some(report)
    and pairings.has_pair(reference, report)
    and @options.get(row) is some(nearby)
    and offers(nearby, column)
}

// Whether each pairing that's within the limit is one of the matches.
pub spec fn Frame.keeps(self, pairings: Matching, matching: Matching) -> Bool {
  every row in 0..@references.size {
    every column in 0..@reports.size {
      if @is_carried(pairings, row, column) { matching.has_pair(row, column) }
    }
  }
}

// Whether these rows and columns could have been the matches, without breaking a pairing.
pub spec fn Frame.is_rival(self, pairings: Matching, pairs: [(Size, Size)]) -> Bool {
  is_choice(pairs, @options, @reports.size) and every row in 0..@references.size {
    every column in 0..@reports.size {
      if @is_carried(pairings, row, column) {
        any pair in pairs { pair.0 == row and pair.1 == column }
      }
    }
  }
}

pub spec fn Frame.has_most_matches(self, pairings: Matching, matching: Matching) -> Bool {
  every pairs: List<(Size, Size)> {
    if @is_rival(pairings, pairs) { pairs.size <= matching.size }
  }
}

// Whether the pairings after this frame are its matches, and those from before that it left alone.
pub spec fn Frame.leads_to(self, matching: Matching, before: Matching, after: Matching) -> Bool {
  matching.has_shape(@references.size, @reports.size)
    and (every row, partner in matching.column_of {
      if partner is some(column) { after.has_pair(@references[row], @reports[column]) }
    })
    and (every reference, partner in before.column_of {
      if partner is some(report) and not @matches_either(matching, reference, report) {
        after.has_pair(reference, report)
      }
    })
    and every reference, partner in after.column_of {
      if partner is some(report) and not @matches_either(matching, reference, report) {
        before.has_pair(reference, report)
      }
    }
}

// Whether either of these tracks has a match in this frame.
pub spec fn Frame.matches_either(self, matching: Matching, reference: Int, report: Int) -> Bool {
  any row, partner in matching.column_of {
    partner is some(column)
      and (@references.get(row) is some(track) and track == reference
        or @reports.get(column) is some(other) and other == report)
  }
}

pub spec fn are_distinct(tracks: [Size]) -> Bool {
  every later in 0..tracks.size {
    every earlier in 0..later { tracks[earlier] != tracks[later] }
  }
}

spec fn is_near(nearby: [Option], column: Int) -> Bool {
  any option in nearby { option.column == column and option.cost < F64.infinity() }
}

pub spec fn is_near_any(options: [List<Option>], column: Int) -> Bool {
  any nearby in options { is_near(nearby, column) }
}

// How many of the first columns have no match, though some row is within the limit.
pub spec fn Frame.duplicates(self, matching: Matching, columns: Int) -> Int {
  range_list(0, columns)
    .count(column => matching.row_of.get(column) is some(none) and is_near_any(@options, column))
}
