# Notes

## Open questions about the spec
Frames are written as in the tests, with references before the bar, and the limit is 1.
- **Should renaming never create a switch, even if it reorders the lists?** Exact ties go by list order, so a caller who sorts by id can gain one. `a@0 | 1@-1 2@1` and then `a@0 | 1@0` has no switch, but with 1 and 2 renamed to each other and sorted again, it has one. Nothing in the first frame tells the two apart. The alternative is to settle ties by later frames, so that `add_frame` could no longer return a frame's matches.
- **Is it a swap if the taker leaves the report that it took, and comes back to it?** After `a@0 b@5 | 1@0 2@5`, b is hidden while a matches 2, 3 and 2 again, and then b matches 1. Here that's a swap. The alternative is that a's move to 3 cancels it.
- **Is it a swap if a third reference held one of the reports in between?** `a@0 b@5 | 1@0 2@5`, `c@9 | 1@9` and `a@0 b@5 | 2@0 1@5` is two switches and no swap here, because a had lost 1 and so didn't give it up. The alternative is to go by each reference's last report, as switches do.
- **Is a total that's within one part in 10^11 of the least good enough?** A frame can take a distance of 1.00000000000005 over one of 1, if a third is 1,000. Lowering `outsized` in the solver would narrow that, but more frames would be assigned twice, and some ties would go the other way.

## Rules that must always hold
1. In a frame, no reference and no report is matched twice, and no match is beyond the limit.
2. Nothing goes uncounted: matches plus misses equal the references, and matches plus phantoms equal the reports.
3. A pairing comes only from a match, and one that is still within the limit is never broken for a closer newcomer. It outlasts a gap, however long, and stands until one of its two sides matches another.
4. The rest of a frame gets as many matches as it can, and then the least total distance, to within one part in 10^11. So no miss is within the limit of a phantom.
5. Consistently renaming the reported ids changes only those names in the scores, the timeline and the pairing of whole tracks, so it never creates a switch, as long as the objects stay in the same order.
6. Whole tracks are paired one to one, and no other pairing shares more frames.
7. A frame that is refused leaves the scores as they were. One that lists an id twice on one side is refused.
8. Switches and swaps are both counted. A switch is one reference changing its reported id. A swap is two references exchanging theirs, and is also two switches.
9. A duplicate is a spare report within the limit of a matched reference.
10. A program that uses the package as the README allows can be proved and released, with only what adding the package copies into it. So no `pub` function that it can reach has a `proved require`, which every user's release would have to prove. Write `claim if …` instead.

## Other rules
- A reference that isn't listed in a frame isn't missed there, so its absence isn't a gap or a break.
- A reference's first match is never a switch, even if its report used to follow another reference.
- It's a swap when one reference gives up its report for another's, and the other's next match is the report that was given up, and the first is then paired with the one that it took, even if it has matched others in between. So a reference can be in more than one swap in a frame. Three that pass their reports around are three switches and no swap.
- A duplicate is put down to the nearest reference, or the first listed of equals.
- Within a frame, the timeline has the references' events, then swaps, and then the reports' events. References and reports go in the order of that frame's lists, and a reference is found again before it switches.
- A swap names first the reference that appeared first. Swaps in one frame go in the order of the first listed reference that completes each.
- Tracks that were never within the limit of each other are left out of the pairing of whole tracks.
- The limit may be infinite, and then any finite distance can match. If their total is too large for a float, `total_distance` is infinite, and `mean_distance()` is still right.
