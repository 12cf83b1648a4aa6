# idtrack
idtrack is a Stet package that scores an object tracker, such as one that follows cells, parcels or animals through a video. It tells you how often the tracker lost an object, made one up or mixed up two identities, and when.

For each frame, you give it the *references*, which are where things really were, and the *reports*, which are where the tracker said they were. Each is an id and a value, such as a point or a box. You also give it a distance function, and a *limit* on how far apart a reference and a report can be and still match. All the references or reports that have one id make up a *track*.

## Scoring a sequence
Add the package to your program with `stet add PATH_TO_THIS_FOLDER lab/idtrack`. In this example, the tracker loses Bo for a frame, and then has Ann and Bo the wrong way around.

```stet
import lab/idtrack { Scorer }

fn apart(a: F64, b: F64) -> F64 { (a - b).abs() }

fn main() {
  // References have Text ids, and reports have Int ids. A match is at most 1.0 apart.
  var scorer = Scorer<Text, Int>.new(limit: 1.0)
  scorer.add_frame([("ann", 0.0), ("bo", 5.0)], [(1, 0.2), (2, 5.1)], apart)
  scorer.add_frame([("ann", 1.0), ("bo", 4.0)], [(1, 1.1)], apart)
  scorer.add_frame([("ann", 2.0), ("bo", 4.0)], [(1, 4.2), (2, 2.0)], apart)

  for event in scorer.timeline() { Console.print("{event}") }
  scores = scorer.scores()
  Console.print("misses {scores.misses}, switches {scores.switches}, swaps {scores.swaps}")
  if scores.accuracy() is some(mota) { Console.print("MOTA {mota.to_fixed(2)}") }
  if scorer.pair_tracks().f1() is some(idf1) { Console.print("IDF1 {idf1.to_fixed(2)}") }
}
```
```text
frame 1: bo is missed
frame 2: ann switches from 1 to 2
frame 2: bo is found again
frame 2: bo switches from 2 to 1
frame 2: ann and bo have swapped
misses 1, switches 2, swaps 1
MOTA 0.50
IDF1 0.55
```
Frames are numbered from 0 as they're added, so add the empty ones too. demo/main.stet is a longer example, with points in a plane.

## What the answers mean
A reference and a report that match become a *pairing*, which lasts until either one matches another, even through a gap. Each frame first keeps every pairing that's within the limit. The other objects then get as many matches as possible, at the least total distance.

| Count | Event | Meaning |
|-|-|-|
| `misses` | `:gap(reference)` | A reference has no match. |
| `phantoms` | `:phantom(report)` or `:duplicate` | A report has no match. |
| `duplicates` | `:duplicate(report, reference)` | A phantom is within the limit of a reference that has another match. |
| `breaks` | `:rejoined(reference)` | A reference was matched, then missed, and is matched again. |
| `switches` | `:switch(reference, former, report)` | A reference matches a different report from its last. |
| `swaps` | `:swap(reference, reference)` | Two references have exchanged their reports, even if one was hidden at the time. That's also two switches. |

It's no swap if a third reference matches either report while the exchange is under way. A gap, a phantom or a duplicate that lasts through consecutive frames is one event, and is counted once in each frame.

Three usual measures sum up a sequence. Each is none if it would divide by 0, as are the `precision()` and `recall()` of the scores and of the whole tracks.
- **MOTA** is `scores().accuracy()`. It's 1 minus the misses, phantoms and switches per reference, so 1 is perfect, and a bad tracker can go below 0.
- **MOTP** is `scores().mean_distance()`. It's the mean distance of a match, in your own units, so lower is better.
- **IDF1** is `pair_tracks().f1()`. Each reference track is paired with one reported track at most, so that the pairs are within the limit in the most frames. IDF1 is the share of all objects that are within the limit of that partner, from 0 up to a perfect 1. A wrong identity costs MOTA one switch, but costs IDF1 for as long as it lasts.

Ties go by the order of your lists and never by the ids, but the first listed needn't win. So if two objects are first seen in exactly the same place, a wrong guess can show up later as a swap. And if you sort your lists by id, renaming can change how a tie goes, and so add or remove a switch.

## Calls
| Call | What it does |
|-|-|
| `Scorer<ReferenceId, ReportId>.new(limit)` | Starts a sequence. It fails if the limit is negative or NaN. |
| `add_frame(references, reports, distance)` | Scores the next frame, and returns its `matches`, `misses` and `phantoms`. |
| `add_marked_frame(references, reports, distance, ignored, optional)` | Does the same with marks, and also returns the `excused` reports. |
| `scores()` | Returns the counts so far. A later version may add some, so end a pattern that takes them apart with `..`. |
| `timeline()` | Returns the events so far, in order. Each has a `first_frame`, a `last_frame` and a `kind`. |
| `rows()` | Returns each reference's own counts and its grade. |
| `pair_tracks()` | Returns the best `pairs` of whole tracks. |
| `is_paired(reference, report)` | Says whether these two are a pairing now. |

Values can be of any types. An id has to be a Map key that can be copied and borrows nothing, so use Text and not Str.

A frame is refused, and nothing is counted, if an id is listed twice on one side, if a distance is negative or NaN, or if your distance function fails. The package's own errors have the objects' indexes in your lists. If rounding can take your distance just below 0, as with `1 - IoU`, return `max(distance, 0.0)`. Return infinity for two objects that must never match.

### Marks
Mark a reference as *ignored* if a tracker needn't follow it, such as an animal that's hidden. Mark a report as *optional* if it's where nobody drew references, such as in a crowd. List them with the other objects, and pass their ids to `add_marked_frame`, as in `ignored: ["bo"], optional: [3]`. You can leave out either list, and mix the two calls in a sequence. A mark is for one frame, and does nothing if its id isn't there.

Marked objects are checked and assigned like any others, so an ignored reference keeps its pairing, and can win a report from an ordinary one. A report is *excused* if it's assigned to an ignored reference, or if it's optional and is assigned to nothing. `excused` has each such `report` in your order, with the `reference` that took it, if any.

The rest is scored as if the ignored references and the excused reports hadn't been listed, and only the scores' `ignored` and `excused` count them. So if a tracker changes an object's id while it's ignored, the switch or the swap is charged when it next matches.

### Rows and grades
Each row has a `reference`'s id, the number of `frames` that listed it and didn't ignore it, and its `matches`, `misses`, `switches`, `breaks` and `grade`. The rows are in the order of those first frames, so a reference that has only been ignored has none.

The grade is `:mostly_tracked` if the reference was matched in 4/5 of its frames or more, `:mostly_lost` if in under 1/5, and otherwise `:partly_tracked`. It can go up or down as frames are added. The scores count the references that have each grade, under the same names.

### JSON
If your ids can be written as JSON, so can a record of yours that holds any of the package's answers or refusals. An event's kind is written as `{"gap":"ann"}` or `{"switch":["ann",1,2]}`. A program whose ids can't be written can do everything else. To print the rows or the pairs of whole tracks, or to return the answers to another language, you may have to use their fields.

## Releasing your program
Your program can be proved and released with any distance function, even one that can panic, fail or have effects. If it has no claims, it proves none of the package's. If you put a claim on a function that calls the scorer, Stet proves some of them again for your types, which takes a minute or two the first time. Two kinds of program are left out:
- **One that says `must not panic` or `must terminate`,** since this package isn't proved to meet them. Write `must only panic explicitly` in place of the first, and leave out the second.
- **One whose own claim needs something that's only proved here for other ids or distances.** Stet may not find that proof for yours, especially if your distance can fail, panic or have effects. Use one that can't, such as `row.get(column) else F64.nan()`, or make yours a `tested claim`.

## Speed
Your distance function is called for every reference with every report. After that, the time depends on how many objects have no pairing to keep and compete for the same partners, so a tight limit keeps it short. At worst, twice as many take eight to ten times as long. These times are for 1,000 references and 1,000 reports with a cheap distance, and vary with the machine:

| The frame | Time |
|-|-|
| Each object has one partner within the limit | 3 ms |
| All are new and within the limit of each other, and scattered over one square | 0.2 to 0.6 s |
| The same, but the reports are over the next square along | 3 to 5 s |
| The same, but reference i is (i + 1000 - j)² from report j | 10 to 18 s |

The last is the slowest that we've found, and not a bound. A frame takes longer if it has to be assigned again because of rounding. That happens if a distance within the limit is over a thousand times the total, if its new excuses total over 32 times its new matches, or if many tiny errors could add up. Otherwise a marked object costs about what any other does.

`scores()` takes the same time however many tracks there are, but `rows()` builds its list afresh. The time of `pair_tracks()` depends on how many tracks compete, as a frame's does. If just a few meet most of the others, such as references or reports that are stuck beside a belt, it grows about in step with the tracks, and 200,000 take under 0.1 s.

## What's proved
These hold with or without marks:
- **Matching is one to one,** and no match is beyond the limit or at an infinite distance. No track is in two of the pairs of whole tracks.
- **Nothing goes uncounted.** Each reference is exactly one of a match, a miss or ignored, and each report is exactly one of a match, a phantom or excused. The scores count them that way.
- **A pairing comes only from a match,** and stands until one side matches another. While it's within the limit it keeps its report, whatever else is closer.
- **As many of the other objects are assigned as can be,** so no miss is within the limit of a phantom.
- **A report is only excused** by an ignored reference within the limit, or by being optional. An ignored reference excuses one at most, and an optional report is never a phantom.
- **The counts of switches, breaks and duplicates are exact,** and the timeline has as many switches, breaks and swaps as the scores count.
- **The rows add up to the scores,** and each has the grade that its counts call for.
- **Consistently renaming the reported ids changes only the names** in the scores, the rows, the timeline and the pairs of whole tracks, if the objects stay in the same order. So it never creates a switch, or gets a good frame refused. That compares two runs, and doesn't say that either is right.
- **A frame is refused exactly when** it has a repeated id or a negative or NaN distance, and then nothing changes.

The proofs are checked for text reference ids and whole-number reported ids, with any distance function that can't fail and always gives one answer for a pair. They only cover calls that return. Two rules are checked at run time, and would panic if they were broken: each row has at least one frame, and the solver's sums are never NaN.

## What's only tested
Many of these are compared with a slow model, or with trying every possibility, on random sequences.
- **A frame's new assignments have the least total distance,** to within one part in 10^11, however many objects it has and however large its other distances are. That's tested up to 30,000 references and the largest float. It's about which objects match, since `total_distance` is a plain running sum, and rounds as one does.
- **The pairing of whole tracks is the best,** and the frames that each pair shares are counted rightly.
- **The swaps are right,** and so are the ids, frames and order of the events.
- **The right references have rows,** in the right order, and each row's counts are its own reference's.
- **A marked frame is scored as if** the ignored and the excused weren't there, but for their two counts and ties. Its ties go by order, and its result is in order.
- **The count of frames, the total distance and the ratios are right,** and so are the JSON and the indexes in a refusal. A failure of your distance function changes nothing.
- **Renaming the reports changes only the names in each frame's result.** Renaming the references changes no score, and nor does reordering the lists where each object has one partner within the limit.
- **No call panics or runs forever.** The largest tests have a million frames, a million tracks or 2,000 crowded objects on a side. Their answers are checked, but only `pair_tracks()` has its time checked.
- **New programs that add the package can be released.** Those with claims of their own are tried by slow/own_claims.sh, which isn't among the usual checks.

AGENTS.md has a map of the code, the proofs and the tests, and NOTES.md has the finer rules.
