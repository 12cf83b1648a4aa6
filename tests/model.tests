// Compares the scorer with a slow reading of the rules, on small and crowded sequences. Ties leave
// a choice of matches, so the model judges each frame's matches, and then works out all the rest
// from the log of them.
import idtrack { Event, EventKind, Excuse, Grade, ReferenceRow, Scorer, Scores }
import ./helpers { Call, apart }
import ./shots {
  Pair, Shot, limit, pairs_of, random_shots, reference_ids, report_ids, tangled_shots, with_marks,
}

fn Shot.excuses(self, assigned: [Pair]) -> List<Excuse<Int, Int>> {
  @reports.map(object => object.0).filter_map(report => {
    reference = assigned.first_where(pair => pair.1 == report).map(pair => pair.0)
    is_excused = if reference is some(id) { @ignored.has(id) } else { @optional.has(report) }
    if is_excused { Excuse { report, reference } } else { none }
  })
}

// The distance of a pair, if both are in the frame and they're within the limit.
fn Shot.reach(self, pair: Pair) -> F64? {
  reference = try @references.first_where(object => object.0 == pair.0)
  report = try @reports.first_where(object => object.0 == pair.1)
  distance = apart(reference.1, report.1)
  if distance <= limit { distance } else { none }
}

fn Shot.cost(self, pairs: [Pair]) -> F64 {
  var total = 0.0
  for pair in pairs { total += @reach(pair) else panic("beyond the limit") }
  total
}

// Every one-to-one list of pairs, each in the order of `references`.
fn all_pairings(references: [Int], reports: [Int]) -> List<List<Pair>> {
  last = references.last() else return [[]]
  all_pairings(references[..references.size - 1], reports).flat_map(pairs => {
    free = reports.filter(report => pairs.all(pair => pair.1 != report))
    free.map(report => pairs + [(last, report)]) + [pairs]
  })
}

// The latest frame in the log in which a reference had a match, and its report there.
fn last_match(log: [List<Pair>], reference: Int) -> (Int, Int)? {
  for frame, pairs in reverse log {
    if pairs.first_where(pair => pair.0 == reference) is some(pair) { return (frame, pair.1) }
  }

  none
}

fn stands(log: [List<Pair>], pair: Pair) -> Bool {
  latest = log.last_where(pairs => pairs.any(other => other.0 == pair.0 or other.1 == pair.1))
  latest is some(pairs) and pairs.has(pair)
}

fn expect_best_matches(shot: Shot, log: [List<Pair>], matched: List<Pair>) {
  possible = all_pairings(shot.references.map(object => object.0), report_ids)
    .filter(pairs => pairs.all(pair => shot.reach(pair) is not none))

  carried = possible.flat_map(pairs => pairs).filter(pair => stands(log, pair))
  allowed = possible.filter(pairs => carried.all(pair => pairs.has(pair)))
  expect allowed.has(matched)
  expect allowed.all(
    pairs => (-matched.size, shot.cost(matched)) <= (-pairs.size, shot.cost(pairs))
  )
}

// Whether `loser`'s match in the log's last frame completes an exchange that `taker` began.
fn completes_swap(log: [List<Pair>], loser: Int, taker: Int) -> Bool {
  now = log.size - 1
  (then, taken) = last_match(log[..now], loser) else return false
  (frame, given_up) = last_match(log, loser) else return false
  frame == now and loser != taker and stands(log, (taker, taken)) and any at in then + 1..now + 1 {
    log[at].has((taker, taken))
      and stands(log[..at], (loser, taken))
      and stands(log[..at], (taker, given_up))
      and not has_third_match(log[at..], [loser, taker], [taken, given_up])
  }
}

// Whether some other reference matched one of these reports.
fn has_third_match(log: [List<Pair>], references: [Int], reports: [Int]) -> Bool {
  log.any(pairs => pairs.any(pair => reports.has(pair.1) and not references.has(pair.0)))
}

// The events of the last frame in the log, in order, and as if each were one frame long.
fn model_events(shots: [Shot], log: [List<Pair>]) -> List<EventKind<Int, Int>> {
  now = log.size - 1
  shot = shots[now]
  var kinds = List<EventKind<Int, Int>>()
  for (reference, _) in shot.references {
    (_, report) = log[now].first_where(pair => pair.0 == reference) else {
      kinds.push(:gap(reference))
      continue
    }

    (then, former) = last_match(log[..now], reference) else continue
    if shots[then + 1..now].any(since => since.references.any(object => object.0 == reference)) {
      kinds.push(:rejoined(reference))
    }

    if former != report { kinds.push(:switch(reference, former, report)) }
  }

  seen = references_in_order(shots)
  for (loser, _) in shot.references {
    for taker in seen.filter(id => completes_swap(log, loser, id)) {
      both = seen.filter(id => id == loser or id == taker)
      kinds.push_unique(:swap(both[0], both[1]))
    }
  }

  for (report, place) in shot.reports {
    if log[now].any(pair => pair.1 == report) { continue }
    nearest = shot.references.min_by(object => apart(object.1, place))
    if nearest is some(object) and apart(object.1, place) <= limit {
      kinds.push(:duplicate(report, object.0))
    } else {
      kinds.push(:phantom(report))
    }
  }

  kinds
}

// The references' ids, in the order that they first appear.
fn references_in_order(shots: [Shot]) -> List<Int> {
  Set.of(shots.flat_map(shot => shot.references.map(object => object.0))).keys()
}

// Lists each frame's events in turn, and joins those that last through consecutive frames.
fn model_timeline(frames: [List<EventKind<Int, Int>>]) -> List<Event<Int, Int>> {
  var timeline = List<Event<Int, Int>>()
  for frame, kinds in frames {
    for kind in kinds {
      can_last = kind is :gap(_) | :phantom(_) | :duplicate(_, _)
      if can_last and frame > 0 and frames[frame - 1].has(kind) { continue }
      var last_frame = frame
      while can_last and frames.get(last_frame + 1) is some(next) and next.has(kind) {
        last_frame += 1
      }

      timeline.push(Event { first_frame: frame, last_frame, kind })
    }
  }

  timeline
}

// Works out each reference's row from the frames that list it, their matches and all their events.
fn model_rows(
  shots: [Shot],
  log: [List<Pair>],
  kinds: [EventKind<Int, Int>],
) -> List<ReferenceRow<Int>> {
  references_in_order(shots).map(reference => {
    frames = shots.count(shot => shot.references.any(object => object.0 == reference))
    matches = log.count(pairs => pairs.any(pair => pair.0 == reference))
    ReferenceRow {
      reference,
      frames,
      matches,
      misses: kinds.count(kind => kind == :gap(reference)),
      switches: kinds.count(kind => kind is :switch(id, _, _) and id == reference),
      breaks: kinds.count(kind => kind == :rejoined(reference)),
      grade: model_grade(F64(matches) / F64(frames)),
    }
  })
}

fn model_grade(coverage: F64) -> Grade {
  if coverage < 0.2 {
    :mostly_lost
  } else if coverage < 0.8 {
    :partly_tracked
  } else {
    :mostly_tracked
  }
}

test "the matches, timeline and scores agree with the model" (seed: u64) {
  expect_model_agrees(random_shots(seed), :add_frame)
}

test "they agree with the model when exchanges overlap" (seed: u64) {
  expect_model_agrees(tangled_shots(seed, 40), :add_frame)
}

test "they agree with the model when objects are marked" (seed: u64) {
  expect_model_agrees(with_marks(random_shots(seed), seed), :add_marked_frame)
}

test "they agree with the model when exchanges overlap and objects are marked" (seed: u64) {
  expect_model_agrees(with_marks(tangled_shots(seed, 40), seed), :add_marked_frame)
}

fn expect_model_agrees(shots: [Shot], call: Call) {
  var scorer = Scorer<Int, Int>.new(limit), log = List<List<Pair>>(), scored = List<Shot>()
  var ignored = 0, excused = 0
  for shot in shots {
    frame = shot.add_to(edit scorer, call)
    assigned = shot.assigned(frame)
    expect_best_matches(shot, log, assigned)
    expect frame.excused == shot.excuses(assigned)

    left = shot.without(frame.excused)
    matched = assigned.filter(pair => not shot.ignored.has(pair.0))
    expect pairs_of(frame) == matched
    expect frame.matches.all(found => left.reach((found.reference, found.report)) == found.distance)
    expect_best_matches(left, log, matched)
    expect_unmatched(left, matched, frame.misses, frame.phantoms)

    ignored += shot.references.count(object => shot.ignored.has(object.0))
    excused += frame.excused.size
    scored.push(left)
    log.push(matched)
  }

  expect_history(scorer, scored, log, ignored, excused)
}

fn expect_unmatched(shot: Shot, matched: [Pair], misses: List<Int>, phantoms: List<Int>) {
  expect misses
    == shot.references.map(object => object.0).filter(id => matched.all(pair => pair.0 != id))
  expect phantoms
    == shot.reports.map(object => object.0).filter(id => matched.all(pair => pair.1 != id))
}

// Checks the timeline, the rows and the scores, given the frames that were scored and their
// matches.
fn expect_history(
  scorer: Scorer<Int, Int>,
  shots: [Shot],
  log: [List<Pair>],
  ignored: Size,
  excused: Size,
) {
  var total_distance = 0.0
  for index, shot in shots { total_distance += shot.cost(log[index]) }

  kinds_by_frame = List.filled_by(shots.size, frame => model_events(shots, log[..frame + 1]))
  expect scorer.timeline() == model_timeline(kinds_by_frame)

  all_kinds = kinds_by_frame.flat_map(kinds => kinds)
  rows = model_rows(shots, log, all_kinds)
  expect scorer.rows() == rows

  scores = scorer.scores()
  expect scores == Scores {
    frames: shots.size,
    references: shots.sum(shot => shot.references.size),
    reports: shots.sum(shot => shot.reports.size),
    matches: log.sum(pairs => pairs.size),
    misses: all_kinds.count(kind => kind is :gap(_)),
    phantoms: all_kinds.count(kind => kind is :phantom(_) | :duplicate(_, _)),
    duplicates: all_kinds.count(kind => kind is :duplicate(_, _)),
    switches: all_kinds.count(kind => kind is :switch(_, _, _)),
    swaps: all_kinds.count(kind => kind is :swap(_, _)),
    breaks: all_kinds.count(kind => kind is :rejoined(_)),
    total_distance,
    ignored,
    excused,
    mostly_tracked: rows.count(row => row.grade is :mostly_tracked),
    partly_tracked: rows.count(row => row.grade is :partly_tracked),
    mostly_lost: rows.count(row => row.grade is :mostly_lost),
  }

  expect 2 * scores.swaps <= scores.switches

  errors = all_kinds.count(kind => kind is not :rejoined(_) | :swap(_, _))
  expect scores.accuracy() == share(scores.references - errors, scores.references)
  expect scores.precision() == share(scores.matches, scores.reports)
  expect scores.recall() == share(scores.matches, scores.references)
}

fn share(part: Int, whole: Int) -> F64? {
  if whole > 0 { F64(part) / F64(whole) } else { none }
}

test "no pairing of whole tracks shares more frames" (seed: u64) {
  shots = random_shots(seed)[..each(2, 20)].list()
  var scorer = Scorer<Int, Int>.new(limit)
  for shot in shots { scorer.add_frame(shot.references, shot.reports, apart) }

  pairing = scorer.pair_tracks()
  for pair in pairing.pairs {
    expect 0 < pair.shared_frames == shared(shots, (pair.reference, pair.report))
  }

  paired = pairing.pairs.map(pair => pair.reference)
  expect paired == references_in_order(shots).filter(id => paired.has(id))

  totals =
    all_pairings(reference_ids, report_ids).map(pairs => pairs.sum(pair => shared(shots, pair)))
  expect totals.max() == pairing.shared_frames()

  references = shots.sum(shot => shot.references.size)
  reports = shots.sum(shot => shot.reports.size)
  expect pairing.precision() == share(pairing.shared_frames(), reports)
  expect pairing.recall() == share(pairing.shared_frames(), references)
  expect pairing.f1() == share(2 * pairing.shared_frames(), references + reports)
}

fn shared(shots: [Shot], pair: Pair) -> Int { shots.count(shot => shot.reach(pair) is not none) }
