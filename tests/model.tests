// Compares the scorer with a slow reading of the rules, on small and crowded sequences. Ties leave
// a choice of matches, so the model judges each frame's matches, and then works out all the rest
// from the log of them.
import idtrack {
  Event, EventKind, Excuse, FrameResult, Grade, MarkedFrameResult, Match, ReferenceRow, Scorer,
  Scores,
}
import random
import ./helpers { apart }

type Objects = List<(Int, F64)>
type Pair = (Int, Int)

data Shot {
  references: Objects,
  reports: Objects,
  ignored: List<Int> = [],
  optional: List<Int> = [],
}

const limit = 1.0
const reference_ids: List<Int> = [0, 1, 2]
const report_ids: List<Int> = [10, 11, 12, 13]

// The places are few and exact, so that there are many ties, and distances right at the limit.
fn random_shots(seed: u64) -> List<Shot> {
  var rng = random.new(seed)
  places = 3 + rng.below(10)
  List.filled_by(20, _ => Shot {
    references: random_objects(edit rng, reference_ids, places),
    reports: random_objects(edit rng, report_ids, places),
  })
}

fn random_objects(edit rng: random.Rng, ids: [Int], places: Int) -> Objects {
  var objects = ids.filter(_ => rng.below(5) > 0).map(id => (id, F64(rng.below(places)) / 2.0))
  rng.shuffle(edit objects)
  objects
}

// Each reference has a place of its own, and is often hidden. The reports are dealt to those places
// afresh in each frame, so that exchanges overlap, and no distances tie.
fn tangled_shots(seed: u64, frames: Size) -> List<Shot> {
  var rng = random.new(seed)
  objects = 3 + rng.below(2)
  List.filled_by(frames, _ => {
    var references = List.filled_by(objects, id => (id, F64(id) * 5.0))
    var dealt = copy report_ids[..objects]
    rng.shuffle(edit references)
    rng.shuffle(edit dealt)
    references.truncate(1 + rng.below(objects))
    Shot { references, reports: references.map(((id, place)) => (dealt[id], place)) }
  })
}

// Marks about a third of the ids in each frame, whether or not they're listed there.
fn with_marks(shots: [Shot], seed: u64) -> List<Shot> {
  var rng = random.new(~seed)
  shots.map(shot => Shot {
    ..shot,
    ignored: [0, 1, 2, 3].filter(_ => rng.below(3) == 0),
    optional: report_ids.filter(_ => rng.below(3) == 0),
  })
}

fn Shot.add_to(self, edit scorer: Scorer<Int, Int>) -> ignorable MarkedFrameResult<Int, Int> {
  scorer.add_marked_frame(@references, @reports, apart, ignored: @ignored, optional: @optional)
}

// The frame as if the ignored references and these reports hadn't been listed.
fn Shot.without(self, excused: [Excuse<Int, Int>]) -> Shot {
  Shot {
    references: @references.filter(object => not @ignored.has(object.0)),
    reports: @reports.filter(object => excused.all(excuse => excuse.report != object.0)),
  }
}

// The matches and the excuses by a reference, in the order of the references.
fn Shot.assigned(self, frame: MarkedFrameResult<Int, Int>) -> List<Pair> {
  matched = frame.matches.map(found => (found.reference, found.report))
  taken = frame.excused.filter_map(excuse => excuse.reference.map(id => (id, excuse.report)))
  (matched + taken).sorted_by(pair => @references.find_where(object => object.0 == pair.0) else -1)
}

fn Shot.excuses(self, assigned: [Pair]) -> List<Excuse<Int, Int>> {
  @reports.map(object => object.0).filter_map(report => {
    reference = assigned.first_where(pair => pair.1 == report).map(pair => pair.0)
    is_excused = if reference is some(id) { @ignored.has(id) } else { @optional.has(report) }
    if is_excused { Excuse { report, reference } } else { none }
  })
}

// The distance of a pair, if both are in the frame and they're within the limit.
fn Shot.reach(self, pair: Pair) -> F64? {
  reference = try @references.first_where(object => object.0 == pair.0)
  report = try @reports.first_where(object => object.0 == pair.1)
  distance = apart(reference.1, report.1)
  if distance <= limit { distance } else { none }
}

fn Shot.cost(self, pairs: [Pair]) -> F64 {
  var total = 0.0
  for pair in pairs { total += @reach(pair) else panic("beyond the limit") }
  total
}

// Every one-to-one list of pairs, each in the order of `references`.
fn all_pairings(references: [Int], reports: [Int]) -> List<List<Pair>> {
  last = references.last() else return [[]]
  all_pairings(references[..references.size - 1], reports).flat_map(pairs => {
    free = reports.filter(report => pairs.all(pair => pair.1 != report))
    free.map(report => pairs + [(last, report)]) + [pairs]
  })
}

// The latest frame in the log in which a reference had a match, and its report there.
fn last_match(log: [List<Pair>], reference: Int) -> (Int, Int)? {
  for frame, pairs in reverse log {
    if pairs.first_where(pair => pair.0 == reference) is some(pair) { return (frame, pair.1) }
  }

  none
}

fn stands(log: [List<Pair>], pair: Pair) -> Bool {
  latest = log.last_where(pairs => pairs.any(other => other.0 == pair.0 or other.1 == pair.1))
  latest is some(pairs) and pairs.has(pair)
}

fn expect_best_matches(shot: Shot, log: [List<Pair>], matched: List<Pair>) {
  possible = all_pairings(shot.references.map(object => object.0), report_ids)
    .filter(pairs => pairs.all(pair => shot.reach(pair) is not none))

  carried = possible.flat_map(pairs => pairs).filter(pair => stands(log, pair))
  allowed = possible.filter(pairs => carried.all(pair => pairs.has(pair)))
  expect allowed.has(matched)
  expect allowed.all(
    pairs => (-matched.size, shot.cost(matched)) <= (-pairs.size, shot.cost(pairs))
  )
}

// Whether `loser`'s match in the log's last frame completes an exchange that `taker` began.
fn completes_swap(log: [List<Pair>], loser: Int, taker: Int) -> Bool {
  now = log.size - 1
  (then, taken) = last_match(log[..now], loser) else return false
  (frame, given_up) = last_match(log, loser) else return false
  frame == now and loser != taker and stands(log, (taker, taken)) and any at in then + 1..now + 1 {
    log[at].has((taker, taken))
      and stands(log[..at], (loser, taken))
      and stands(log[..at], (taker, given_up))
      and not has_third_match(log[at..], [loser, taker], [taken, given_up])
  }
}

// Whether some other reference matched one of these reports.
fn has_third_match(log: [List<Pair>], references: [Int], reports: [Int]) -> Bool {
  log.any(pairs => pairs.any(pair => reports.has(pair.1) and not references.has(pair.0)))
}

// The events of the last frame in the log, in order, and as if each were one frame long.
fn model_events(shots: [Shot], log: [List<Pair>]) -> List<EventKind<Int, Int>> {
  now = log.size - 1
  shot = shots[now]
  var kinds = List<EventKind<Int, Int>>()
  for (reference, _) in shot.references {
    (_, report) = log[now].first_where(pair => pair.0 == reference) else {
      kinds.push(:gap(reference))
      continue
    }

    (then, former) = last_match(log[..now], reference) else continue
    if shots[then + 1..now].any(since => since.references.any(object => object.0 == reference)) {
      kinds.push(:rejoined(reference))
    }

    if former != report { kinds.push(:switch(reference, former, report)) }
  }

  seen = references_in_order(shots)
  for (loser, _) in shot.references {
    for taker in seen.filter(id => completes_swap(log, loser, id)) {
      both = seen.filter(id => id == loser or id == taker)
      kinds.push_unique(:swap(both[0], both[1]))
    }
  }

  for (report, place) in shot.reports {
    if log[now].any(pair => pair.1 == report) { continue }
    nearest = shot.references.min_by(object => apart(object.1, place))
    if nearest is some(object) and apart(object.1, place) <= limit {
      kinds.push(:duplicate(report, object.0))
    } else {
      kinds.push(:phantom(report))
    }
  }

  kinds
}

// The references' ids, in the order that they first appear.
fn references_in_order(shots: [Shot]) -> List<Int> {
  Set.of(shots.flat_map(shot => shot.references.map(object => object.0))).keys()
}

// Lists each frame's events in turn, and joins those that last through consecutive frames.
fn model_timeline(frames: [List<EventKind<Int, Int>>]) -> List<Event<Int, Int>> {
  var timeline = List<Event<Int, Int>>()
  for frame, kinds in frames {
    for kind in kinds {
      can_last = kind is :gap(_) | :phantom(_) | :duplicate(_, _)
      if can_last and frame > 0 and frames[frame - 1].has(kind) { continue }
      var last_frame = frame
      while can_last and frames.get(last_frame + 1) is some(next) and next.has(kind) {
        last_frame += 1
      }

      timeline.push(Event { first_frame: frame, last_frame, kind })
    }
  }

  timeline
}

// Works out each reference's row from the frames that list it, their matches and all their events.
fn model_rows(
  shots: [Shot],
  log: [List<Pair>],
  kinds: [EventKind<Int, Int>],
) -> List<ReferenceRow<Int>> {
  references_in_order(shots).map(reference => {
    frames = shots.count(shot => shot.references.any(object => object.0 == reference))
    matches = log.count(pairs => pairs.any(pair => pair.0 == reference))
    ReferenceRow {
      reference,
      frames,
      matches,
      misses: kinds.count(kind => kind == :gap(reference)),
      switches: kinds.count(kind => kind is :switch(id, _, _) and id == reference),
      breaks: kinds.count(kind => kind == :rejoined(reference)),
      grade: model_grade(F64(matches) / F64(frames)),
    }
  })
}

fn model_grade(coverage: F64) -> Grade {
  if coverage < 0.2 {
    :mostly_lost
  } else if coverage < 0.8 {
    :partly_tracked
  } else {
    :mostly_tracked
  }
}

fn pairs_of(frame: FrameResult<Int, Int>) -> List<Pair> {
  frame.matches.map(found => (found.reference, found.report))
}

test "the matches, timeline and scores agree with the model" (seed: u64) {
  expect_model_agrees(random_shots(seed))
}

test "they agree with the model when exchanges overlap" (seed: u64) {
  expect_model_agrees(tangled_shots(seed, 40))
}

test "they agree with the model when objects are marked" (seed: u64) {
  expect_model_agrees_on_marks(with_marks(random_shots(seed), seed))
}

test "they agree with the model when exchanges overlap and objects are marked" (seed: u64) {
  expect_model_agrees_on_marks(with_marks(tangled_shots(seed, 40), seed))
}

fn expect_model_agrees(shots: [Shot]) {
  var scorer = Scorer<Int, Int>.new(limit), log = List<List<Pair>>()
  for shot in shots {
    frame = scorer.add_frame(shot.references, shot.reports, apart)
    matched = pairs_of(frame)
    expect_best_matches(shot, log, matched)
    expect_unmatched(shot, matched, frame.misses, frame.phantoms)
    log.push(matched)
  }

  expect_history(scorer, shots, log, ignored: 0, excused: 0)
}

fn expect_model_agrees_on_marks(shots: [Shot]) {
  var scorer = Scorer<Int, Int>.new(limit), log = List<List<Pair>>(), scored = List<Shot>()
  var ignored = 0, excused = 0
  for shot in shots {
    frame = shot.add_to(edit scorer)
    assigned = shot.assigned(frame)
    expect_best_matches(shot, log, assigned)
    expect frame.excused == shot.excuses(assigned)

    left = shot.without(frame.excused)
    matched = assigned.filter(pair => not shot.ignored.has(pair.0))
    expect frame.matches.map(found => (found.reference, found.report)) == matched
    expect frame.matches.all(found => left.reach((found.reference, found.report)) == found.distance)
    expect_best_matches(left, log, matched)
    expect_unmatched(left, matched, frame.misses, frame.phantoms)

    ignored += shot.references.count(object => shot.ignored.has(object.0))
    excused += frame.excused.size
    scored.push(left)
    log.push(matched)
  }

  expect_history(scorer, scored, log, ignored, excused)
}

fn expect_unmatched(shot: Shot, matched: [Pair], misses: List<Int>, phantoms: List<Int>) {
  expect misses
    == shot.references.map(object => object.0).filter(id => matched.all(pair => pair.0 != id))
  expect phantoms
    == shot.reports.map(object => object.0).filter(id => matched.all(pair => pair.1 != id))
}

// Checks the timeline, the rows and the scores, given the frames that were scored and their
// matches.
fn expect_history(
  scorer: Scorer<Int, Int>,
  shots: [Shot],
  log: [List<Pair>],
  ignored: Size,
  excused: Size,
) {
  var total_distance = 0.0
  for index, shot in shots { total_distance += shot.cost(log[index]) }

  kinds_by_frame = List.filled_by(shots.size, frame => model_events(shots, log[..frame + 1]))
  expect scorer.timeline() == model_timeline(kinds_by_frame)

  all_kinds = kinds_by_frame.flat_map(kinds => kinds)
  rows = model_rows(shots, log, all_kinds)
  expect scorer.rows() == rows

  scores = scorer.scores()
  expect scores == Scores {
    frames: shots.size,
    references: shots.sum(shot => shot.references.size),
    reports: shots.sum(shot => shot.reports.size),
    matches: log.sum(pairs => pairs.size),
    misses: all_kinds.count(kind => kind is :gap(_)),
    phantoms: all_kinds.count(kind => kind is :phantom(_) | :duplicate(_, _)),
    duplicates: all_kinds.count(kind => kind is :duplicate(_, _)),
    switches: all_kinds.count(kind => kind is :switch(_, _, _)),
    swaps: all_kinds.count(kind => kind is :swap(_, _)),
    breaks: all_kinds.count(kind => kind is :rejoined(_)),
    total_distance,
    ignored,
    excused,
    mostly_tracked: rows.count(row => row.grade is :mostly_tracked),
    partly_tracked: rows.count(row => row.grade is :partly_tracked),
    mostly_lost: rows.count(row => row.grade is :mostly_lost),
  }

  expect 2 * scores.swaps <= scores.switches

  errors = all_kinds.count(kind => kind is not :rejoined(_) | :swap(_, _))
  expect scores.accuracy() == share(scores.references - errors, scores.references)
  expect scores.precision() == share(scores.matches, scores.reports)
  expect scores.recall() == share(scores.matches, scores.references)
}

fn share(part: Int, whole: Int) -> F64? {
  if whole > 0 { F64(part) / F64(whole) } else { none }
}

test "no reference is in two swaps in one frame" (seed: u64) {
  var scorer = Scorer<Int, Int>.new(limit)
  for shot in tangled_shots(seed, 500) { shot.add_to(edit scorer) }

  var swappers = Set<(Size, Int)>()
  for event in scorer.timeline() {
    :swap(first, second) = event.kind else continue
    expect swappers.add((event.first_frame, first)) and swappers.add((event.first_frame, second))
  }
}

test "where no distances tie, the order of a frame's lists changes no score" (seed: u64) {
  var plain = Scorer<Int, Int>.new(limit), reversed = Scorer<Int, Int>.new(limit)
  for shot in tangled_shots(seed, 500) {
    plain.add_frame(shot.references, shot.reports, apart)
    reversed.add_frame(shot.references.reversed(), shot.reports.reversed(), apart)
    expect reversed.scores() == plain.scores()
  }
}

test "no pairing of whole tracks shares more frames" (seed: u64) {
  shots = random_shots(seed)[..each(2, 20)].list()
  var scorer = Scorer<Int, Int>.new(limit)
  for shot in shots { scorer.add_frame(shot.references, shot.reports, apart) }

  pairing = scorer.pair_tracks()
  for pair in pairing.pairs {
    expect 0 < pair.shared_frames == shared(shots, (pair.reference, pair.report))
  }

  paired = pairing.pairs.map(pair => pair.reference)
  expect paired == references_in_order(shots).filter(id => paired.has(id))

  totals =
    all_pairings(reference_ids, report_ids).map(pairs => pairs.sum(pair => shared(shots, pair)))
  expect totals.max() == pairing.shared_frames()

  references = shots.sum(shot => shot.references.size)
  reports = shots.sum(shot => shot.reports.size)
  expect pairing.precision() == share(pairing.shared_frames(), reports)
  expect pairing.recall() == share(pairing.shared_frames(), references)
  expect pairing.f1() == share(2 * pairing.shared_frames(), references + reports)
}

fn shared(shots: [Shot], pair: Pair) -> Int { shots.count(shot => shot.reach(pair) is not none) }

test "renaming the reports changes nothing but the names" (seed: u64) {
  var rng = random.new(seed), names = report_ids
  rng.shuffle(edit names)

  var plain = Scorer<Int, Int>.new(limit), renamed = Scorer<Int, Text>.new(limit)
  for shot in random_shots(seed) {
    reports = shot.reports.map(((id, place)) => ("#{names[id - 10]}", place))
    expected = plain.add_frame(shot.references, shot.reports, apart).matches
    found = renamed.add_frame(shot.references, reports, apart).matches
    expect found.map(each => (each.reference, each.report))
      == expected.map(each => (each.reference, "#{names[each.report - 10]}"))
  }

  expect renamed.scores() == plain.scores()
  expect renamed.rows() == plain.rows()
  expect renamed.pair_tracks().pairs.map(pair => (pair.reference, pair.report))
    == plain.pair_tracks().pairs.map(pair => (pair.reference, "#{names[pair.report - 10]}"))
}

test "renaming the reports changes nothing but the names when objects are marked" (seed: u64) {
  var rng = random.new(seed), names = report_ids
  rng.shuffle(edit names)

  var plain = Scorer<Int, Int>.new(limit), renamed = Scorer<Int, Int>.new(limit)
  for shot in with_marks(random_shots(seed), seed) {
    expected = shot.add_to(edit plain)
    found = Shot {
      ..shot,
      reports: shot.reports.map(((id, place)) => (names[id - 10], place)),
      optional: shot.optional.map(id => names[id - 10]),
    }.add_to(edit renamed)

    expect found == MarkedFrameResult<Int, Int> {
      matches: expected.matches.map(each => Match { ..each, report: names[each.report - 10] }),
      misses: expected.misses,
      phantoms: expected.phantoms.map(id => names[id - 10]),
      excused: expected.excused.map(each => Excuse { ..each, report: names[each.report - 10] }),
    }
  }

  expect renamed.scores() == plain.scores()
  expect renamed.rows() == plain.rows()
  expect renamed.pair_tracks().pairs.map(pair => (pair.reference, pair.report))
    == plain.pair_tracks().pairs.map(pair => (pair.reference, names[pair.report - 10]))
}

test "marks don't change how a frame is assigned, even in a tie" (seed: u64) {
  var scorer = Scorer<Int, Int>.new(limit)
  for shot in with_marks(random_shots(seed), seed) {
    var unmarked = copy scorer
    expect shot.assigned(shot.add_to(edit scorer))
      == pairs_of(unmarked.add_frame(shot.references, shot.reports, apart))
  }
}

test "a frame with no marks is scored alike by either call" (seed: u64) {
  var rng = random.new(seed)
  var plain = Scorer<Int, Int>.new(limit), mixed = Scorer<Int, Int>.new(limit)
  for shot in random_shots(seed) {
    plain.add_frame(shot.references, shot.reports, apart)
    if rng.below(2) == 0 {
      mixed.add_frame(shot.references, shot.reports, apart)
    } else {
      expect shot.add_to(edit mixed).excused.is_empty()
    }
  }

  expect_same_answers(mixed, plain)
}

// Sums of these don't tie as those of `apart` do, so long as no two objects are in one place.
fn squared_apart(a: F64, b: F64) -> F64 { (a - b) * (a - b) }

fn jiggled(objects: Objects, edit rng: random.Rng) -> Objects {
  objects.map(((id, place)) => (id, place + rng.float()))
}

test "where nothing ties, the answers are those without the ignored and the excused" (seed: u64) {
  var rng = random.new(seed)
  var marked = Scorer<Int, Int>.new(limit), plain = Scorer<Int, Int>.new(limit)
  for drawn in with_marks(random_shots(seed), seed) {
    shot = Shot {
      ..drawn,
      references: jiggled(drawn.references, edit rng),
      reports: jiggled(drawn.reports, edit rng),
    }

    frame = marked.add_marked_frame(
      shot.references, shot.reports, squared_apart, shot.ignored, shot.optional,
    )
    left = shot.without(frame.excused)
    expect plain.add_frame(left.references, left.reports, squared_apart).matches == frame.matches
  }

  expect_same_answers(marked, plain)
}

// Compares all but the counts of what `marked` left out.
fn expect_same_answers(marked: Scorer<Int, Int>, plain: Scorer<Int, Int>) {
  expect Scores { ..marked.scores(), ignored: 0, excused: 0 } == plain.scores()
  expect marked.rows() == plain.rows()
  expect marked.timeline() == plain.timeline()
  expect marked.pair_tracks() == plain.pair_tracks()
}

test "renaming the references changes nothing but the names" (seed: u64) {
  var plain = Scorer<Int, Int>.new(limit), renamed = Scorer<Int, Int>.new(limit)
  for shot in random_shots(seed) {
    references = shot.references.map(((id, place)) => (2 - id, place))
    expected = pairs_of(plain.add_frame(shot.references, shot.reports, apart))
    found = pairs_of(renamed.add_frame(references, shot.reports, apart))
    expect found == expected.map(((reference, report)) => (2 - reference, report))
  }

  expect renamed.scores() == plain.scores()
  expect renamed.rows()
    == plain.rows().map(row => ReferenceRow { ..row, reference: 2 - row.reference })
  expect renamed.pair_tracks().pairs.map(pair => (pair.reference, pair.report))
    == plain.pair_tracks().pairs.map(pair => (2 - pair.reference, pair.report))
}

data OffTheLine {}

fn apart_on_the_line(a: F64, b: F64) -> F64 {
  if b < 0.0 { fail OffTheLine {} }
  apart(a, b)
}

test "frames whose distance function fails leave no trace" (seed: u64) {
  var plain = Scorer<Int, Int>.new(limit), troubled = Scorer<Int, Int>.new(limit)
  others = random_shots(seed +% 1)
  for index, shot in random_shots(seed) {
    // The failure comes last in its row, after some distances have been measured.
    expect troubled.add_frame(
      others[index].references + [(7, 0.0)],
      others[index].reports + [(17, -1.0)],
      apart_on_the_line,
    ) fails OffTheLine {}

    expect troubled.add_frame(shot.references, shot.reports, apart_on_the_line)
      == plain.add_frame(shot.references, shot.reports, apart)
  }

  expect troubled.scores() == plain.scores()
  expect troubled.rows() == plain.rows()
  expect troubled.timeline() == plain.timeline()
  expect troubled.pair_tracks() == plain.pair_tracks()
}

test "marked frames whose distance function fails leave no trace" (seed: u64) {
  var plain = Scorer<Int, Int>.new(limit), troubled = Scorer<Int, Int>.new(limit)
  others = random_shots(seed +% 1)
  for index, shot in with_marks(random_shots(seed), seed) {
    expect troubled.add_marked_frame(
      others[index].references + [(7, 0.0)],
      others[index].reports + [(17, -1.0)],
      apart_on_the_line,
      ignored: [7],
      optional: [17],
    ) fails OffTheLine {}

    expect shot.add_to(edit troubled) == shot.add_to(edit plain)
  }

  expect troubled.scores() == plain.scores()
  expect troubled.rows() == plain.rows()
  expect troubled.timeline() == plain.timeline()
  expect troubled.pair_tracks() == plain.pair_tracks()
}

test "the references under other names get a perfect score" (seed: u64) {
  var scorer = Scorer<Int, Int>.new(limit)
  for shot in random_shots(seed) {
    scorer.add_frame(shot.references, shot.references.map(((id, place)) => (2 - id, place)), apart)
  }

  expect scorer.timeline().is_empty()
  expect scorer.scores().accuracy() == 1.0 and scorer.pair_tracks().f1() == 1.0
}
