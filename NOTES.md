# Notes

## Open questions about the spec
None.

## Rules that must always hold
1. My frame is filled exactly: every pixel belongs to one picture or one gutter, and nothing sticks out.
2. Every picture that I chose appears once, and isn't stretched.
3. Every gutter has the width that I asked for, and no two pictures are closer than that. Neighbors have just one between them, and the frame's edge has none.
4. A layout that crops one of my pictures beyond its limit is never offered as acceptable.
5. More budget never gives me a worse best score.
6. The layouts that I'm offered differ from each other, and the best comes first. One that was found is only dropped while the search has one as good that's like it, or enough that are as good.
7. I'm refused only if I give no pictures, or more than the frame has room for. Otherwise I get an answer, and never a panic.
8. A search never keeps more than five layouts beyond the number that I asked for.

## Other rules
- A cut goes where the pictures' shapes put it. Importance decides which tree wins, and no picture is cropped just to give another more area. So two pictures of the same shape and limit, alone in a frame, share it equally whatever their importance.
- When a tree's shape isn't the frame's, pictures with higher crop limits take more of the cropping. A limit of 100 allows any tile at all.
- A cut is rounded to the nearest pixel, unless that breaks a crop limit and another pixel might not. If a picture with a limit of 0 reaches right across one of its parts, it goes to the nearest place that lets that picture have its exact proportions, where the other limits allow. Otherwise it doesn't look ahead to how the cuts inside its parts will round.
- A crop that's exactly at its limit is acceptable. Rounding to whole pixels counts as cropping, so a limit of 0 needs a tile of exactly the picture's proportions.
- The seed is the only source of chance. The package reads no clock.
- Pictures are never rotated, and their order in the list doesn't say where they go.
- A budget of 0 gives a plain grid, with as many rows as suit the pictures' typical shape. It's acceptable only if it keeps to the limits.
- Only the best score is sure not to fall with more budget. A better layout replaces all that are like it, so the others can change or become fewer. One that was replaced needn't come back, even once its replacement is gone.
- Of two layouts with the same score, the one that was found first comes first.
