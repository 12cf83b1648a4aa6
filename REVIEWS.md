# Reviews

## 2027-01-09, at e2722f7
One bug was found, in the count of swaps. None was found in the rows or the grades.

Frames are written as in the tickets: the limit is 1, objects lie on a line, and references come before the bar.

### Bug: a swap is counted although a third reference held one of the reports in between
**Input.** Give `add_frame` these four frames. b is hidden in the middle two, and c holds report 1 in frame 2.
```text
0: a@0 b@5 | 1@0 2@5
1: a@0     | 2@0
2: a@0 c@9 | 2@0 1@9
3: a@0 b@5 | 2@0 1@5
```
**The right answer** is 2 switches and no swap. Report 1 went from a to c, and only then to b. NOTES.md says "It's no swap if a third reference held one of the two reports in between", which the owner settled in the ticket on marks (da73b53).

**What it did.** `scores().swaps` is 1, and the timeline ends with `frame 3: a and b have swapped`. The switches and the rows are right.

It does the same with other frames in the middle, and with either report:

| Between that first frame and that last one | Swaps, where 0 is right |
|-|-|
| `a@0 c@9 \| 2@0 1@9` | 1 |
| `a@0 \| 2@0`, then `c@9 \| 2@9` | 1 |
| `c@9 \| 1@9`, for comparison | 0 |

In the random sequences below, 105 of the 781 swaps broke this rule.

One of the project's tests expects such a swap. In "one swap doesn't hide another, whichever reference is listed first" (tests/swaps.tests), c holds report 2 before a and b swap. See the first question below.

### For the owner to decide
1. **Which rule wins if the taker leaves a report, a third reference holds it, and the taker comes back?** NOTES.md says that it's a swap "even if it left that report and came back", and no swap if a third held it. This review reads the second as an exception to the first, and that test doesn't. The bug's input doesn't depend on the answer, since a keeps report 2 from frame 1 on.
2. **Should a program be able to write the rows as JSON?** A record that holds `List<ReferenceRow<Text>>` can't be declared `is json.Json`. The compiler refuses `Grade`, and the caller can't add that line for `Grade` either. So someone who publishes the rows has to copy them into a type of their own.
3. **Should a reference that has only been ignored have a row?** It has none, though the ticket asks for one for every reference that's given. So the three counts can add up to less than the herd. NOTES.md already asks this.
4. **Is the slowest kind of frame fast enough?** The README's worst case, with half of the references ignored, took 0.7 s for 500 objects a side, 5 s for 1,000 and 50 s for 2,000. The README warns of that growth.

Two other gaps are as the README says. A program that says `must not panic` can't be released. And renaming can add a switch if the lists are sorted by id and distances tie, which the owner has accepted.

### What was tried
Everything was called from separate programs that add the package.
- **12,000 random sequences, of 185,000 frames in all,** against a new model that uses exact fractions and tries every matching. After each frame, it checked the result, the counts, the rows, the timeline and the pairing of whole tracks. The frames mixed both calls, and had many ties, stray and repeated marks, refusals, limits of 0, 1 and infinity, and distances from the smallest float to the largest. Only the rule above was broken.
- **The ticket's cases 1, 2, 3 and 7,** which cover the edges of the grades and a refused frame.
- **Frames of up to 2,000 by 2,000,** with a known answer, with every distance tied, and with 1e18 for far apart. Each took 0.12 s or less. Evenly spaced points on a line, shifted by ten places and all within the limit, took 1.3 s for 1,000 and 12 s for 2,000.
- **`pair_tracks()` on up to 20,000 tracks,** in belts and chains and with reused ids. It took 10 ms at most.
- **A million tracks, with the scores read after every frame.** That took 0.4 s, and a quarter as many took 0.1 s.
- **Six new programs with claims of their own,** whose ids were numbers, text, optionals, tuples and variants. All were proved and released.

## 2027-01-09, a second review, at 7cadcdb
Two more bugs were found: `pair_tracks()` can take minutes, and a large frame can narrowly miss the least total distance. The code hasn't changed since the review above, so its bug and its questions still stand.

### Bug: `pair_tracks()` takes minutes when many tracks pass one that the tracker never reports
**Input.** Parcels go along a belt one at a time, and the tracker follows each perfectly. One more reference, 0, is stuck at 5 and is never reported. No frame has more than two references and one report.
```stet
var scorer = Scorer<Int, Int>.new(limit: 1.0)
for parcel in 1..=200_000 {
  for step in 0..10 {
    place = F64(step)
    scorer.add_frame([(parcel, place), (0, 5.0)], [(parcel, place)], apart)
  }
}

tracks = scorer.pair_tracks()
```
**The right answer** pairs each parcel with its own report, and should take well under a second, as the same belt does in the lower half of the table. Each parcel shares 10 frames with its report, and reference 0 shares only 3, so there's no close call to make. That's 18.5 hours at 30 frames a second, and a fifth of the million tracks that the README says are tested.

**What it did.** It found 200,000 pairs that share the right 2,000,000 frames, but took **144 s**, where adding all the frames took 0.5 s. Twice the parcels take four times as long, so a million would take about an hour.

| The belt | Parcels | `pair_tracks()` |
|-|-|-|
| As above | 20,000 | 1.4 s |
| As above | 50,000 | 8.9 s |
| As above | 100,000 | 35 s |
| As above | 200,000 | 144 s |
| Each parcel pauses at 5 for 0 to 2 more frames, at random | 200,000 | 97 s |
| Reference 0 is at 50, out of reach | 200,000 | 0.04 s |
| Reference 0 has a report of its own throughout | 200,000 | 0.01 s |
| Reference 0 is ignored | 200,000 | 0.02 s |
| The stuck object is a report, and not a reference | 200,000 | 0.02 s |

The last line is the same problem with its two sides exchanged. Reporting reference 0 now and then doesn't help: with a new id for one frame in every 1,000, the 20,000 parcels still took 1.4 s. The README warns that the solver slows down when many objects compete for the same partners, but here no report is wanted by more than two references.

### Bug: a frame's total distance can be more than one part in 10^11 above the least
This one is slight. It breaks a stated rule, but it takes distances that agree to nine or ten digits.

**Input.** One frame has 1,000 copies of this group, each with ids of its own. The limit is infinite, and so is the distance between objects of different groups.
```text
a@1000000 b@1.00000000005 c@1 | 1@0
```
**The right answer** matches c in every group, for a total of 1,000. Rule 4 in NOTES.md allows one part in 10^11, and the README says that this holds "even where other distances are far larger".

**What it did.** It matched b and missed c in all 1,000 groups, for a total of 1000.00000005, which is 5 parts in 10^11 too much. With 10,000 groups of `a@10000000 b@1.0000000009 c@1 | 1@0`, the total was 10000.000009, which is 90 parts too much. The first frame does match c if it has only 100 groups, or if a is at 1,000 or 10,000,000.

### For the owner to decide
1. **Should the first listed of two references in the same place always win the tie?** Rule 4 only says that ties go by the order. The first wins in `a@0 b@0 | 2@-0.5`, and in the project's test of a tie with an ignored reference. But in `a@0 b@0 c@0.25 | 1@0.25 2@-0.5`, b gets 2 and a is missed. If b is ignored there, accuracy is 0.5, and it's 1 if b or c is listed first. So listing the ignored references last doesn't make them lose ties.
2. **Should a program be able to hand the package's answers on as they are?** This widens the question above about JSON. A caller's `export fn` can't be released for Python if it returns `Scores` or the rows, or fails with `FrameError`, though it can for JavaScript and Wasm. Nor can a caller print `rows()` or `pair_tracks()` whole, as it can `timeline()`. Copying the fields works, and the README promises none of these.

### What was tried
The review above tried every matching of small frames, so this one took larger problems, other shapes of long sequence and other kinds of caller. All were separate programs that add the package.
- **6,000 frames of up to about 50 a side,** against an exact solver on whole numbers. They were sparse and dense, half had ignored references, and distances ran from 1e-320 to 1.7e308. All were within 3 parts in 10^14, so the second bug had to be built by hand.
- **2,000 pairings of whole tracks, of up to 70 a side,** against the same solver. All were the best.
- **1,500 chains of 3,000 tracks with repeating overlaps.** `pair_tracks()` took 4 ms at most.
- **Ties,** in frames of up to 3 by 3 on six places, which gave the first question. Adding a far-off pair changed no other match in 200,000 frames.
- **A million tracks in marked frames,** also with ids that are multiples of 2^40, and 200,000 text ids of 600 bytes. Each took under a second. The mean of up to a million distances at the largest float stayed finite.
- **Crowded and lopsided frames.** 20,000 cells in one frame took 1.3 s, and 2,000 cells over 500 frames with ids that keep changing took 5.5 s. Frames of 100,000 by 10, 10 by 100,000 and 10,000 by 100 took 0.3 s or less.
- **Python, JavaScript and Wasm builds of a caller.** They gave the same matches, excuses, timeline and pairs of whole tracks on 1,000 random sequences with marks. Four scorers in parallel tasks gave the right counts too.
- **Four programs with an unrelated claim of their own,** whose values were sets, lists of F32, borrowed or not copyable, or whose distance had effects. All were released.
