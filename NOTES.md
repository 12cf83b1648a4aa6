# Notes

## Open questions about the spec
None.

## Rules that must always hold
1. In a frame, no reference and no report is matched twice, and no match is beyond the limit.
2. Nothing goes uncounted: matches plus misses equal the references, and matches plus phantoms equal the reports.
3. A pairing comes only from a match, and one that is still within the limit is never broken for a closer newcomer. It outlasts a gap, however long, and stands until one of its two sides matches another.
4. The rest of a frame gets as many matches as it can, and then the least total distance, to within the rounding of that total. So no miss is within the limit of a phantom.
5. Consistently renaming the reported ids changes only those names in the scores, the timeline and the pairing of whole tracks, so it never creates a switch.
6. Whole tracks are paired one to one, and no other pairing shares more frames.
7. A frame that is refused leaves the scores as they were. One that lists an id twice on one side is refused.
8. Switches and swaps are both counted. A switch is one reference changing its reported id. A swap is two references exchanging theirs, and is also two switches.
9. A duplicate is a spare report within the limit of a matched reference.
10. A program that uses the package as the README allows can be proved and released, with only what adding the package copies into it. So no `pub` function that it can reach has a `proved require`, which every user's release would have to prove. Write `claim if …` instead.

## Other rules
- A reference that isn't listed in a frame isn't missed there, so its absence isn't a gap or a break.
- A reference's first match is never a switch, even if its report used to follow another reference.
- It's a swap when one reference gives up its report for another's, and the other's next match is the report that was given up, and the first is then paired with the one that it took, even if it has matched others in between. So a reference can be in more than one swap in a frame. Three that pass their reports around are three switches and no swap.
- A duplicate is put down to the nearest reference, or the first listed of equals.
- Within a frame, the timeline has the references' events, then swaps, and then the reports' events. References and reports go in the order of that frame's lists, and a reference is found again before it switches.
- A swap names first the reference that appeared first. Swaps in one frame go in the order of the first listed reference that completes each.
- Tracks that were never within the limit of each other are left out of the pairing of whole tracks.
- The limit may be infinite, and then any finite distance can match. If their total is too large for a float, `total_distance` is infinite, and `mean_distance()` is still right.
