# idtrack
A Stet package that scores an object tracker against reference paths. For each frame, you give it the *references* (where things really were), the *reports* (where the tracker said they were) and a distance function. It counts misses, phantoms, broken tracks, switches and swaps, says when each happened, grades how well each reference was followed, and finds the best pairing of whole tracks.

Add it to your program with `stet add PATH_TO_THIS_FOLDER lab/idtrack`, and then:

```stet
import lab/idtrack { Scorer }

fn apart(a: F64, b: F64) -> F64 { (a - b).abs() }

fn main() {
  // References have Text ids, and reports have Int ids. A match is at most 1.0 apart.
  var scorer = Scorer<Text, Int>.new(limit: 1.0)
  scorer.add_frame([("ann", 0.0), ("bo", 5.0)], [(1, 0.2), (2, 5.1)], apart)
  scorer.add_frame([("ann", 1.0), ("bo", 4.0)], [(1, 1.1)], apart)
  scorer.add_frame([("ann", 2.0), ("bo", 4.0)], [(1, 4.2), (2, 2.0)], apart)

  for event in scorer.timeline() { Console.print("{event}") }
  scores = scorer.scores()
  Console.print("misses {scores.misses}, switches {scores.switches}, swaps {scores.swaps}")
  if scorer.pair_tracks().f1() is some(f1) { Console.print("IDF1 {f1.to_fixed(2)}") }
}
```
```text
frame 1: bo is missed
frame 2: ann switches from 1 to 2
frame 2: bo is found again
frame 2: bo switches from 2 to 1
frame 2: ann and bo have swapped
misses 1, switches 2, swaps 1
IDF1 0.55
```
demo/main.stet is a longer example, with points in a plane.

## Calls
| Call | What it does |
|-|-|
| `Scorer<ReferenceId, ReportId>.new(limit)` | Starts a sequence. An id can be of any type that can be a Map's key, can be copied and borrows nothing, so use Text and not Str. It fails if the limit is negative or NaN. |
| `add_frame(references, reports, distance)` | Scores the next frame, and returns its `matches`, `misses` and `phantoms`. Each object is `(id, value)`, and the values can be of any types. |
| `add_marked_frame(references, reports, distance, ignored, optional)` | The same, with the ids of the references to ignore and of the optional reports (see Marks). Either list can be left out. It also returns the `excused` reports. |
| `scores()` | The counts so far, with `accuracy()` (MOTA), `mean_distance()` (MOTP), `precision()` and `recall()`. |
| `rows()` | A row for each reference, with its own counts so far and its grade (see Rows and grades). |
| `timeline()` | The events so far, in order. Each has a `first_frame`, a `last_frame` and a `kind`. |
| `pair_tracks()` | The one-to-one `pairs` of whole tracks that are within the limit in the most frames, with `f1()` (IDF1), `precision()` and `recall()`. |
| `is_paired(reference, report)` | Whether these two have matched, and neither has matched another since. |

Frames are numbered from 0 as they're added, so add the empty ones too. A ratio is none if it would divide by 0. A later version may add counts to `Scores`, so end a pattern that takes it apart with `..`.

To print the rows or the pairs of whole tracks, or to return the package's answers to another language, you may have to use their fields.

A frame is refused, and nothing is counted, if an id is listed twice on one side, if a distance is negative or NaN, or if your distance function fails, whether the objects are marked or not. The error has their indexes in your lists. If rounding can take your distance just below 0, as with `1 - IoU`, return `max(distance, 0.0)`. Return infinity for two objects that must never match.

## Marks
Mark a reference as *ignored* if a tracker needn't follow it, such as an animal that's hidden or a mannequin. Mark a report as *optional* if it's where nobody drew references, such as in a crowd. List them with the other objects, and pass their ids:

```stet
import lab/idtrack { Scorer }

fn apart(a: F64, b: F64) -> F64 { (a - b).abs() }

fn main() {
  var scorer = Scorer<Text, Int>.new(limit: 1.0)

  // Bo is behind a tree, and report 3 is in a crowd.
  frame = scorer.add_marked_frame(
    [("ann", 0.0), ("bo", 5.0)],
    [(1, 0.2), (2, 5.1), (3, 20.0)],
    apart,
    ignored: ["bo"],
    optional: [3],
  )

  for excuse in frame.excused {
    if excuse.reference is some(reference) {
      Console.print("{excuse.report} is excused by {reference}")
    } else {
      Console.print("{excuse.report} is excused as optional")
    }
  }

  scores = scorer.scores()
  Console.print("references {scores.references}, reports {scores.reports}, phantoms {scores.phantoms}")
  Console.print("ignored {scores.ignored}, excused {scores.excused}")
}
```
```text
2 is excused by bo
3 is excused as optional
references 1, reports 1, phantoms 0
ignored 1, excused 2
```

- **A mark is for one frame.** You can mix the two calls in a sequence. A mark for an id that isn't in the frame does nothing.
- **Marked objects are assigned as equals.** An ignored reference keeps its pairing, and can win a report from an ordinary one, which is then missed.
- **A report is *excused*** if it's assigned to an ignored reference, or if it's optional and is assigned to nothing. So an ignored reference excuses one report at most, and an optional report that's assigned to an ordinary reference is a match. `excused` is in the order of your reports.
- **The rest is scored as if the ignored references and the excused reports hadn't been listed.** Only the scores' `ignored` and `excused` count them, once for each frame. An excuse makes no pairing, ends none, adds no distance and has no event. So if a tracker changes an object's id while it's ignored, the switch or the swap is charged when it next matches.

## Rows and grades
`rows()` says how well each reference has been followed so far, even one that was never matched. The rows are in the order that you first gave the references. Each is a `ReferenceRow`, with the `reference`'s id, the number of `frames` that listed it, its `matches`, `misses`, `switches` and `breaks`, and its `grade`.

A reference's *coverage* is its matches divided by its frames, whichever reports it matched. That sets its `Grade`, and the scores count the references that have each one:

| Coverage | Grade | Count in the scores |
|-|-|-|
| 4/5 or more | `:mostly_tracked` | `mostly_tracked` |
| At least 1/5, and below 4/5 | `:partly_tracked` | `partly_tracked` |
| Below 1/5 | `:mostly_lost` | `mostly_lost` |

```stet
import lab/idtrack { Scorer }

fn apart(a: F64, b: F64) -> F64 { (a - b).abs() }

fn main() {
  var scorer = Scorer<Text, Int>.new(limit: 1.0)
  herd: List<(Text, F64)> = [("ann", 0.0), ("bo", 5.0), ("cy", 9.0)]
  scorer.add_frame(herd, [(1, 0.1), (2, 5.1)], apart)
  scorer.add_frame(herd, [(1, 0.2)], apart)
  scorer.add_frame(herd, [(1, 0.1), (3, 4.9)], apart)

  for row in scorer.rows() {
    Console.print("{row.reference} is {row.grade}, with matches in {row.matches} of {row.frames} frames")
    Console.print("  misses {row.misses}, switches {row.switches}, breaks {row.breaks}")
  }

  scores = scorer.scores()
  Console.print("MT {scores.mostly_tracked}, PT {scores.partly_tracked}, ML {scores.mostly_lost}")
}
```
```text
ann is mostly tracked, with matches in 3 of 3 frames
  misses 0, switches 0, breaks 0
bo is partly tracked, with matches in 2 of 3 frames
  misses 1, switches 1, breaks 1
cy is mostly lost, with matches in 0 of 3 frames
  misses 3, switches 0, breaks 0
MT 1, PT 1, ML 1
```

- **A grade is for the frames so far,** so it can go up or down. A reference counts once in the three counts, however many frames list it.
- **A frame that ignores a reference has no part in its row,** as if it hadn't been listed there. So a reference gets its row, and its place in the order, from the first frame that lists it and doesn't ignore it. One that has only been ignored has no row and no grade.
- **`scores()` is cheap enough to read after every frame,** however many tracks there are. `rows()` builds its list afresh, so it takes longer with more references.

## JSON
If your ids can be written as JSON, so can a record of yours that holds any of the package's answers or refusals. A program whose ids can't be written can do everything else.

```stet
import json { Json }
import lab/idtrack { Event, ReferenceRow, Scorer }

data Findings is Json { rows: List<ReferenceRow<Text>>, timeline: List<Event<Text, Int>> }

fn apart(a: F64, b: F64) -> F64 { (a - b).abs() }

fn main() {
  var scorer = Scorer<Text, Int>.new(limit: 1.0)
  scorer.add_frame([("ann", 0.0)], [(1, 0.1)], apart)
  scorer.add_frame([("ann", 0.0)], [(2, 0.1)], apart)
  Console.print(json.encode(Findings { rows: scorer.rows(), timeline: scorer.timeline() }))
}
```
```text
{"rows":[{"reference":"ann","frames":2,"matches":2,"misses":0,"switches":1,"breaks":0,"grade":"mostly_tracked"}],"timeline":[{"first_frame":1,"last_frame":1,"kind":{"switch":["ann",1,2]}}]}
```

An event's `kind` has the name and the ids that How it scores gives it. A single id isn't in a list, as in `{"gap":"ann"}`.

## Releasing your program
Your program can be proved and released with any of those ids and values and any distance function, including one that indexes a table, can fail or has effects. It needs no proof or setting of its own, and if it has no claims, it proves none of the package's.

If you put a claim on a function that calls the scorer, Stet proves some of the package's claims again for your types, which takes a minute or two the first time.

Two kinds of program are left out:
- **One that says `must not panic` or `must terminate`.** Those cover the packages that you call, and this one isn't proved to meet them. Write `must only panic explicitly` in place of the first, and leave out the second.
- **One whose own claim needs something that's only proved here for other ids or distances** (see What's proved). Stet tries that proof again for yours, and may not find it, especially if your distance can fail, panic or have effects. Use a distance that can't, as `row.get(column) else F64.nan()` does, or make yours a `tested claim`.

## How it scores
Each frame first keeps every pairing that's within the limit, even after a gap. The objects that are left get as many matches as possible, at the least total distance. Ties go by the order of the lists, and never by the ids, but the first listed needn't win. So if two objects are first seen in exactly the same place, a wrong guess can show up later as a swap. And if you sort your lists by id, renaming can change how an exact tie goes, and so add or remove a switch.

| Count | Event | Meaning |
|-|-|-|
| `misses` | `:gap(reference)` | A reference has no match. |
| `phantoms` | `:phantom(report)` or `:duplicate` | A report has no match. |
| `duplicates` | `:duplicate(report, reference)` | A phantom is within the limit of a reference that has another match. |
| `breaks` | `:rejoined(reference)` | A reference was matched, then missed, and is matched again. |
| `switches` | `:switch(reference, former, report)` | A reference matches a different report from its last. |
| `swaps` | `:swap(reference, reference)` | Two references have exchanged their reports, even if one was hidden at the time. That's also two switches. |

It's no swap if a third reference matches either report, from the frame in which the first reference takes the other's report until the other's next match. An excuse or a phantom isn't a match. So a reference is never in two swaps in one frame.

A gap, a phantom or a duplicate that lasts through consecutive frames is one event, and is counted once in each frame.

## Speed
Your distance function is called for every reference with every report. After that, the time depends on how many objects have no pairing to keep and compete for the same partners. At worst it grows with the cube of that number, so twice as many take eight to ten times as long. A tight limit keeps it small. These are for one frame of 1,000 references and 1,000 reports, with a cheap distance function, and vary with the machine:

| The frame | Time |
|-|-|
| Each object has one partner within the limit | 3 ms |
| All are new and within the limit of each other, and both sides are scattered over one square | 0.2 to 0.6 s |
| The same, but the reports are scattered over the next square along | 3 to 5 s |
| The same, but reference i is (i + 1000 - j)² from report j | 10 to 18 s |

The last is the slowest that we've found, and not a bound. That's accepted as fast enough. If some distance within the limit is over a thousand times the total that was found, those objects are assigned again, so that its rounding can't hide the small ones. The same goes for a frame whose new excuses total over 32 times the distance of its new matches. Otherwise a marked object costs about what any other does. Each answer is also checked for what rounding may have added to its total, and if that could be too much, the objects are assigned again with twice the digits, which takes a little longer than the first time did.

`pair_tracks()` uses the same solver, on the tracks that were ever within the limit of each other. A few objects that meet most of the others, such as one that's stuck beside a belt, don't slow it down, whether they're references or reports. Its time then grows about in step with the tracks, and 200,000 take under 0.1 s.

## What's proved
Of a frame with no marks:
- In a frame, matching is one to one, and no match is beyond the limit or at an infinite distance.
- Matches plus misses equal the references, and matches plus phantoms equal the reports, in each frame and in the totals. A frame's `misses` and `phantoms` are exactly the objects that have no match, in the order that you gave them.
- A match becomes a pairing, and nothing else does. It stands until one side matches another, and ends then. Whenever a pairing is within the limit it's matched, whatever else is closer.
- The frame's other objects get as many matches as they can. So no miss is within the limit of a phantom.
- `switches` counts exactly the matches whose reference last matched a different report, and `breaks` exactly those whose reference has been missed since its last match. `duplicates` counts exactly the phantoms that are within the limit of a reference.
- The timeline has as many switches, breaks and swaps as the scores count.
- Consistently renaming the reported ids changes nothing in the scores, the rows, the timeline or the pairing of whole tracks but those names, as long as the objects stay in the same order. So it never creates a switch. Nor does it get a good frame refused.
- A frame is refused exactly when it has a repeated id or a negative or NaN distance, and then nothing changes.
- No track is in two of the pairs of whole tracks.

Of a frame with marks:
- Each reference is exactly one of a match, a miss or ignored, and each report is exactly one of a match, a phantom or excused. The scores count each one that way, and their `references` and `reports` leave out the ignored and the excused.
- A report is only excused by an ignored reference within the limit, or by being optional. An ignored reference excuses one at most, and an optional report is never a phantom.
- A pairing within the limit keeps its report, whoever is ignored. As many of the other objects are assigned as can be, marked or not.
- Only matches make or end pairings, and only matches and misses bear on switches and breaks. A phantom is a duplicate exactly when it's within the limit of a reference that isn't ignored.
- What's said above of one-to-one matches, the limit, the timeline's counts, refusals and whole tracks holds too. So does renaming, for any mix of frames with and without marks, if the optional ids are renamed as well.

Of the rows, with or without marks:
- The rows' frames add up to the scores' references, and their matches, misses, switches and breaks to those in the scores. A row's matches and misses add up to its frames.
- Each row has the one grade that its matches and frames call for, and the scores' three counts agree with the rows. So a row with no match is mostly lost, and one with no miss is mostly tracked.

The proofs are checked for text reference ids and whole-number reported ids, with any distance function that can't fail and always gives one answer for a pair (proved.stet). They cover calls that return: that no call panics or runs forever is only tested.

Where they stop:
- They don't say that a frame's new matches have the least total distance, or that the pairing of whole tracks is the best.
- They don't say that `swaps` is right, only that the timeline has as many.
- They don't say which reference's row a match, a miss, a switch or a break goes to. That each row has at least one frame is checked on every call of `rows()`, which would panic otherwise.
- The proof about renaming compares two runs. It doesn't say that either one's rows, timeline or pairing of whole tracks is right, and it doesn't cover what `add_frame` and `add_marked_frame` return.
- The solver relies on its sums never being NaN. That's checked at run time, and it would panic if one were. Distances up to the largest float are tested.

## What's only tested
- That a frame's new matches have the least total distance, and that the pairing of whole tracks is the best. Both are compared with trying every possibility, and the solver also with the graph library's. Sums of distances are floats, so "least" is to within one part in 10^11 of the total, however many objects a frame has, and even where other distances are far larger. That's tested on frames of up to 30,000 references (test/near_ties.stet), and on the solver alone with hundreds of thousands. It's about which objects are matched: `total_distance` is a plain running sum of their distances, and rounds as one does.
- What counts as a swap, including the rule about a third reference, and the rest of the timeline: each event's ids and frames, and their order. They're compared with a slow model on random sequences, both crowded ones and ones whose exchanges overlap.
- Which references have rows, their order, and that each row's counts are its own reference's. They're compared with the same model.
- That marked frames get the scores, the rows, the timeline and the pairing of whole tracks of the same frames without the ignored references and the excused reports, but for the two counts and ties. They're compared with the model, and with `add_frame` on those smaller frames, even where an excuse's distance is huge.
- That marked objects are assigned at the least total distance, that ties among them go by order, and the order of a marked frame's result.
- The frames that two tracks share, the count of frames, the total distance and the ratios, including a mean distance whose total is too large for a float.
- That the order of a frame's lists changes no score, on sequences where each object has just one partner within the limit.
- Which objects a refusal names.
- That renaming the reports changes only the names in each frame's matches and excuses, and that renaming the references changes no score.
- That a failure of your distance function changes nothing.
- The JSON of the rows and the timeline, and that every answer reads back from its JSON.
- That a program which adds the package can be proved and released. test/release.sh releases sixteen new programs from an empty cache, with and without marks and JSON, and checks that none has any of the package's claims to prove. slow/own_claims.sh releases six that have claims of their own. It takes a few minutes and isn't among the project's usual checks, so run it after changing a proof.
- Large inputs, of up to a million frames, a million tracks or 2,000 objects in a frame, with and without marks (test/large.stet), and the two slow frames above (test/hard_frames.stet). Their answers are checked, and their times are only printed.
- That whole tracks are paired quickly on belts of up to 200,000 parcels that pass stuck objects (test/belts.stet). That fails if the pairing takes much longer than adding the frames did.
