# Notes

## Rules that must always hold
These hold with or without a fold.

1. My frame is filled exactly: every pixel belongs to one picture or one gutter, and nothing sticks out.
2. Every picture that I chose appears once, and isn't stretched.
3. Every gutter has the width that I asked for, and no two pictures are closer than that. Neighbors have just one between them, and the frame's edge has none.
4. A layout that crops one of my pictures beyond its limit is never offered as acceptable.
5. In every layout of a spread, even an overcropped one, each picture is wholly on a page that I allowed it, or is one that may cross and has a fifth of its width on each side of the fold. Without a fold, placings change nothing.
6. More budget never gives me a worse best score.
7. The layouts that I'm offered differ from each other, no two are mirror images, and the best comes first. One that was found is only dropped while the search has one as good that's like it, or enough that are as good.
8. A search never keeps more than five layouts beyond the number that I asked for.
9. A search never panics, and whatever its budget, I get an answer just when I give at least one picture, and no more than the frame has room for. A spread also needs one of these:
   - Its lone picture may cross, and has its fifth on each side when it fills the frame.
   - Its pictures can be divided between the pages as their placings allow, with none crossing, so that each page has at least one and no more than it has room for.
10. If a tree, cropped evenly, keeps each of my limits with a point to spare, then that's how it's laid out, and raising any of those limits leaves its tiles just as they are. Where a cut then moves for a fifth, that holds of limits that it keeps both before and after the move.
11. With an ordinary budget, two pictures that aren't refused get an acceptable spread just when some cut keeps their limits and placings.
12. A swap moves no cut, even to keep a limit, and changes no other picture's tile or crop. Swapping the same two again gives back the layout that I began with, score and all.
13. In a layout that I was given, by a search or a swap, any two of my pictures can be swapped unless that would break rule 5, and rules 1 to 5 hold of what I get. A swap that can't be made is refused with its reason, and never panics. It's always refused if the layout was made for another width, height or gutter, though a lone picture suits any gutter.

## Other rules
### Searching
- Pictures are never rotated, and their order in the list doesn't say where they go.
- The first grid has as many rows as suit the pictures' typical shape, and is acceptable only if it keeps to the limits. In a spread, the pictures are divided between the two grids by the pages' widths, as far as placings and room allow.
- Only the best score is sure not to fall with more budget. A better layout replaces all that are like it, so the others can change or become fewer. One that was replaced needn't come back, even once its replacement is gone.
- Of two layouts with the same score, the one that was found first comes first.
- A stack in another order is a distinct layout, unless one of README.md's three tests makes the two alike, as having the same heights does.
- An ordinary spread of twelve photos has to stay within about twice as long as the same call without a fold.

### Cutting
- A cut goes where the pictures' shapes put it. Importance decides which tree wins, and no picture is cropped just to give another more area. So two pictures of the same shape, alone in a frame, share it equally whatever their importance, unless one reaches its limit.
- A crop that's exactly at its limit is acceptable, and a limit of 100 allows any tile at all.
- "Cropped evenly" is in whole pixels, with each cut rounded to the nearest. Rounding counts as cropping. It can cost a small tile more than a point, and if that breaks its limit, the limit counts as reached.
- Once a limit is reached, a cut goes to the nearest pixel that keeps the limits, and leaves each later cut a pixel to round by. If a picture stops short for that reason, its nearest neighbors take the difference.
- If a picture with a limit of 0 reaches right across one of a cut's parts, the cut goes to the nearest place that lets that picture have its exact proportions, where the other limits allow. That comes before even cropping. Pictures near it may stop up to a point shorter, to leave room for this.
- If a tree can't keep its limits at all, its pictures go to their limits, and then share the rest evenly, even one with a limit of 0. But if pictures face each other above or below one that crosses, and the tree plainly can't keep its limits, it's cropped as if it had none. Both only show in an overcropped outcome.
- A picture that may cross, and only reaches into the spine, gets a cut moved for its fifth just as one that lies over the fold does.
- A cut only moves for a fifth if that makes the layout acceptable, so no cut of an overcropped outcome has moved.

### Swapping
- The order of a swap's two positions doesn't matter to a refusal. If both are at fault, it names the lower.
- A swap's score is for the limits and importances that I give it, even if they aren't those of the search, and even with the same position twice.
