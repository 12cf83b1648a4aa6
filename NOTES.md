# Notes

## Open questions about the spec
None.

## Rules that must always hold
1. In a frame, no reference and no report is assigned twice, and no match or excuse by a reference is beyond the limit. So an ignored reference excuses one report at most.
2. Nothing goes uncounted. Each reference that's given is exactly one of a match, a miss or ignored, and each report is exactly one of a match, a phantom or excused. In the scores, matches plus misses equal the references, and matches plus phantoms equal the reports.
3. A pairing comes only from a match, and one that is still within the limit never loses its report to a closer newcomer, whichever of them is ignored. It outlasts a gap, however long, and stands until one of its two sides matches another.
4. The rest of a frame's objects, marked or not, are assigned as equals: as many as possible, and then at the least total distance. So no miss is within the limit of a phantom. The matches have the least total by themselves too, however large the distances of the excuses are. For both totals, one part in 10^11 is close enough, however many objects the frame has. Ties go by the order in which objects are given, though the first listed needn't win, and never by ids.
5. Consistently renaming the reported ids changes only those names in a frame's result, the scores, the rows, the timeline and the pairing of whole tracks, so it never creates a switch. That's promised only with the objects in the same order.
6. Whole tracks are paired one to one, and no other pairing shares more frames. Two that were never within the limit of each other aren't paired.
7. A frame that is refused leaves the scores and the rows as they were. One that lists an id twice on one side, or has a negative or NaN distance, is refused, whether the objects are marked or not. The refusal gives their indexes in the caller's lists.
8. Switches and swaps are both counted. A switch is one reference changing its reported id, so a reference's first match never is one. A swap is also two switches, and a reference is never in two swaps in one frame.
   - It's a swap when one reference gives up its report for another's, the other's next match is the report that was given up, and the first is then paired with the one that it took, even if it left that report and came back. So three that pass their reports around are three switches and no swap.
   - The one exception is when a third reference matches either report, from the frame of the taking until the other's next match. An excuse or a phantom isn't a match.
9. A duplicate is a spare report within the limit of a matched reference. It's put down to the nearest reference, or the first listed of equals.
10. A report is excused if it was assigned to an ignored reference, or if it's optional and was assigned to nothing. But for the counts of ignored references and excused reports, and how a tie goes, the scores, the rows, the timeline and the pairing of whole tracks are those of the same frames without those objects.
    - So an excuse makes no pairing, ends none, adds no distance and has no event.
    - A frame that ignores a reference isn't one of its frames. It first appears in the first frame that lists it and doesn't ignore it, and until then it has no row and no grade. That sets the order of a swap's names, of the rows and of the pairs of whole tracks.
11. The rows agree with the scores. Their matches, misses, switches and breaks add up to those in the scores. Each row has exactly one grade, and the scores' three counts of grades count each row once.
12. A program that uses the package as the README allows can be proved and released, with only what adding the package copies into it. So no `pub` function that it can reach has a `proved require`, which every user's release would have to prove. Write `claim if …` instead.

## Other rules
- A reference that isn't listed in a frame isn't missed there, so its absence isn't a gap or a break.
- Within a frame, the timeline has the references' events, then swaps, and then the reports' events. References and reports go in the order of that frame's lists, and a reference is found again before it switches. Swaps go in the order of the first listed reference that completes each.
- A second mark for an id in one frame does nothing.
- An answer or a refusal is written as JSON by its fields and the names of its cases, and not as it prints.
- The limit may be infinite, and then any finite distance can match. If their total is too large for a float, `total_distance` is infinite, and `mean_distance()` is still right.
