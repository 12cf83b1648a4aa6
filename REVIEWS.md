# Reviews

## 2027-01-09, at e2722f7
One bug was found, in the count of swaps. None was found in the rows or the grades.

Frames are written as in the tickets: the limit is 1, objects lie on a line, and references come before the bar.

### Bug: a swap is counted although a third reference held one of the reports in between
**Input.** Give `add_frame` these four frames. b is hidden in the middle two, and c holds report 1 in frame 2.
```text
0: a@0 b@5 | 1@0 2@5
1: a@0     | 2@0
2: a@0 c@9 | 2@0 1@9
3: a@0 b@5 | 2@0 1@5
```
**The right answer** is 2 switches and no swap. Report 1 went from a to c, and only then to b. NOTES.md says "It's no swap if a third reference held one of the two reports in between", which the owner settled in the ticket on marks (da73b53).

**What it did.** `scores().swaps` is 1, and the timeline ends with `frame 3: a and b have swapped`. The switches and the rows are right.

It does the same with other frames in the middle, and with either report:

| Between that first frame and that last one | Swaps, where 0 is right |
|-|-|
| `a@0 c@9 \| 2@0 1@9` | 1 |
| `a@0 \| 2@0`, then `c@9 \| 2@9` | 1 |
| `c@9 \| 1@9`, for comparison | 0 |

In the random sequences below, 105 of the 781 swaps broke this rule.

One of the project's tests expects such a swap. In "one swap doesn't hide another, whichever reference is listed first" (tests/swaps.tests), c holds report 2 before a and b swap. See the first question below.

### For the owner to decide
1. **Which rule wins if the taker leaves a report, a third reference holds it, and the taker comes back?** NOTES.md says that it's a swap "even if it left that report and came back", and no swap if a third held it. This review reads the second as an exception to the first, and that test doesn't. The bug's input doesn't depend on the answer, since a keeps report 2 from frame 1 on.
2. **Should a program be able to write the rows as JSON?** A record that holds `List<ReferenceRow<Text>>` can't be declared `is json.Json`. The compiler refuses `Grade`, and the caller can't add that line for `Grade` either. So someone who publishes the rows has to copy them into a type of their own.
3. **Should a reference that has only been ignored have a row?** It has none, though the ticket asks for one for every reference that's given. So the three counts can add up to less than the herd. NOTES.md already asks this.
4. **Is the slowest kind of frame fast enough?** The README's worst case, with half of the references ignored, took 0.7 s for 500 objects a side, 5 s for 1,000 and 50 s for 2,000. The README warns of that growth.

Two other gaps are as the README says. A program that says `must not panic` can't be released. And renaming can add a switch if the lists are sorted by id and distances tie, which the owner has accepted.

### What was tried
Everything was called from separate programs that add the package.
- **12,000 random sequences, of 185,000 frames in all,** against a new model that uses exact fractions and tries every matching. After each frame, it checked the result, the counts, the rows, the timeline and the pairing of whole tracks. The frames mixed both calls, and had many ties, stray and repeated marks, refusals, limits of 0, 1 and infinity, and distances from the smallest float to the largest. Only the rule above was broken.
- **The ticket's cases 1, 2, 3 and 7,** which cover the edges of the grades and a refused frame.
- **Frames of up to 2,000 by 2,000,** with a known answer, with every distance tied, and with 1e18 for far apart. Each took 0.12 s or less. Evenly spaced points on a line, shifted by ten places and all within the limit, took 1.3 s for 1,000 and 12 s for 2,000.
- **`pair_tracks()` on up to 20,000 tracks,** in belts and chains and with reused ids. It took 10 ms at most.
- **A million tracks, with the scores read after every frame.** That took 0.4 s, and a quarter as many took 0.1 s.
- **Six new programs with claims of their own,** whose ids were numbers, text, optionals, tuples and variants. All were proved and released.
