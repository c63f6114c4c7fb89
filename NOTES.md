# Notes

## Open questions about the spec
- Should a stack in another order count as alike? A 3:2 of importance 2, a 16:9 with a limit of 0 and a square of importance 3 with a limit of 100, in 800 by 1200 with a gutter of 8, are best stacked with the 16:9 in the middle. The stack with the 16:9 on top is offered too, with heights of 436, 450 and 298 and a score of 501,904. It's no mirror image, and its heights differ by over 2%, so rule 6 keeps it.

## Rules that must always hold
1. My frame is filled exactly: every pixel belongs to one picture or one gutter, and nothing sticks out.
2. Every picture that I chose appears once, and isn't stretched.
3. Every gutter has the width that I asked for, and no two pictures are closer than that. Neighbors have just one between them, and the frame's edge has none.
4. A layout that crops one of my pictures beyond its limit is never offered as acceptable.
5. More budget never gives me a worse best score.
6. The layouts that I'm offered differ from each other, and the best comes first. One that was found is only dropped while the search has one as good that's like it, or enough that are as good.
7. A search is refused only if I give no pictures, or more than the frame has room for, or a spread that rule 11 refuses. Otherwise I get an answer, and never a panic.
8. A search never keeps more than five layouts beyond the number that I asked for.
9. If a tree, cropped evenly, keeps each of my limits with a point to spare, then that's how it's laid out, and raising any of those limits leaves its tiles just as they are. Where a cut then moves for a fifth, that holds of limits that it keeps both before and after the move.
10. In every layout of a spread, even an overcropped one, each picture is wholly on a page that I allowed it, or is one that may cross and has a fifth of its width on each side of the fold.
11. A lone picture that may cross fills a spread, if it has its fifth on each side. Any other spread is answered just when its pictures can be divided between the pages as their placings allow, with none crossing, so that each page has at least one and no more than it has room for. The budget plays no part.
12. The other rules hold of a spread too. Without a fold, placings change nothing.
13. A swap leaves every gutter, and every other picture's tile and crop, just as it was.
14. After a swap, swapping the same two again gives back the layout that I began with, score and all.
15. In a layout that I was given, by a search or a swap, any two of my pictures can be swapped unless that would break rule 10. Rules 1 to 4 and 10 hold of what I get. A swap that can't be made is refused with its reason, and never panics.
16. A swap never answers with a layout that was made for another width, height or gutter. A lone picture suits any gutter.
17. No two layouts that I'm offered together are mirror images.
18. With an ordinary budget, two pictures that aren't refused get an acceptable spread just when some cut keeps their limits and placings.

## Other rules
- A cut goes where the pictures' shapes put it. Importance decides which tree wins, and no picture is cropped just to give another more area. So two pictures of the same shape, alone in a frame, share it equally whatever their importance, unless one reaches its limit.
- When a tree's shape isn't the frame's, its pictures share the cropping evenly. One that would pass its limit stops there, and the others share the rest evenly. A limit that isn't reached plays no part in where a cut goes. A limit of 100 allows any tile at all.
- "Cropped evenly" is in whole pixels, with each cut rounded to the nearest. Rounding can cost a small tile more than a point, and if that breaks its limit, the limit counts as reached.
- Once a limit is reached, a cut goes to the nearest pixel that keeps the limits, and leaves each later cut a pixel to round by. So a picture may stop a little short, and its nearest neighbors take the difference.
- If a picture with a limit of 0 reaches right across one of a cut's parts, the cut goes to the nearest place that lets that picture have its exact proportions, where the other limits allow. That comes before even cropping. Pictures near it may stop up to a point shorter, to leave room for this.
- If a tree can't keep its limits at all, its pictures go to their limits, and then share the rest evenly, even one with a limit of 0. That only shows in an overcropped outcome.
- A crop that's exactly at its limit is acceptable. Rounding to whole pixels counts as cropping, so a limit of 0 needs a tile of exactly the picture's proportions.
- The seed is the only source of chance. The package reads no clock.
- Pictures are never rotated, and their order in the list doesn't say where they go.
- A budget of 0 gives a plain grid, with as many rows as suit the pictures' typical shape. It's acceptable only if it keeps to the limits. A spread gets one on each page, with the pictures divided by the pages' widths as far as placings and room allow.
- Only the best score is sure not to fall with more budget. A better layout replaces all that are like it, so the others can change or become fewer. One that was replaced needn't come back, even once its replacement is gone.
- Of two layouts with the same score, the one that was found first comes first.
- The spine is as wide as the gutter, and starts half a gutter, rounded down, to the left of the fold. The pages are what's left on each side of it.
- A spread's refusal gives the first reason that applies: a page has no pixel, a page would be empty, or the pages haven't room. Having no pictures, or too many for the whole frame, comes before those. A fold below 0 is past the frame's edge.
- A picture that may cross, and only reaches into the spine, gets a cut moved for its fifth just as one that lies over the fold does.
- A cut only moves for a fifth if that makes the layout acceptable, so no cut of an overcropped outcome has moved.
- Where nothing crosses, each page shares its cropping just as a frame of its own would. Where something does, cropping is shared as evenly as the cuts on the spine, and any that moved for a fifth, allow, and a limit never invites it. "As evenly" means that each cut between blocks goes where the worst crop is least, as README.md says.
- If pictures face each other above or below one that crosses, and the tree plainly can't keep its limits, it's cropped as if it had no limits. That only shows in an overcropped outcome.
- If a picture may cross, every other step of the budget looks for layouts in which one does. So allowing a crossing that doesn't help can lower the best score a little.
- An ordinary spread of twelve photos has to stay within about twice as long as the same call without a fold. Other spreads may take longer, as README.md says.
- The rules on where cuts go and how cropping is shared are for searches. A swap moves no cut, even if that would keep a limit.
- The order of a swap's two positions doesn't matter, even to a refusal. If both are at fault, it names the lower.
- A swap is refused if a tile isn't one that its picture could have in that frame, as when I give other pictures. Its old crop would stretch the picture, or hide a broken limit.
- A swap's score is for the limits and importances that I give it, even if they aren't those of the search, and even with the same position twice.
