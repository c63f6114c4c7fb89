# Notes

## Open questions about the spec
- **Should importance move a cut, as well as choose the tree?** It doesn't, since the spec has subtrees take their natural shapes. So on a page of 1200 by 800, a 2:3 photo of importance 3 gets 477 pixels beside 715 for a square of importance 1, and both lose 11%. A cut at 534 would keep both limits, and score 692,000 against 593,000. Moving cuts would give fairer areas, and crop the lesser pictures more.
- **Should a higher crop limit invite more cropping, or only allow it?** A picture with a higher limit takes more of the misfit, even if its neighbors could share it. So raising one limit from 20 to 100 lowers the best score by over 20,000 on about one page in ten. The alternative is to crop evenly until a limit is reached.
- **What are the user's "random numbers"?** They're taken to be a seed. The package reads no clock and no other source of chance.
- **Is there a gutter round the frame's edge?** It's taken that there isn't: gutters lie only between pictures. For a margin, pass a smaller frame.
- **Whose is the crop limit?** The spec says "its limit" but doesn't list it among the inputs. Each picture has its own, a whole percentage of its area, 20 unless it's given.
- **When are layouts distinct?** Mirror images and small changes would be no real choice, so they're taken not to be. README.md has the rule.
- **Should a layout come back once the one that replaced it is gone?** It doesn't. A search keeps five spares beyond `count`, but forgets a layout that's like a better one. With 20 to 100 photos and a budget of 100, about one call in eight gets fewer layouts than it could, and none did from 200 up. Bringing them back means storing every layout, or running the search twice.
- **What if no layout keeps to the crop limits?** The closest one is returned, in a case of its own that a caller can't mistake for an acceptable one.

## Rules that must always hold
1. My frame is filled exactly: every pixel belongs to one picture or one gutter, and nothing sticks out.
2. Every picture that I chose appears once, and isn't stretched.
3. Every gutter has the width that I asked for, and no two pictures are closer than that. Neighbors have just one between them, and the frame's edge has none.
4. A layout that crops one of my pictures beyond its limit is never offered as acceptable.
5. More budget never gives me a worse best score.
6. The layouts that I'm offered differ from each other, and the best comes first. One that was found is only dropped while the search has one as good that's like it, or enough that are as good.
7. I'm refused only if I give no pictures, or more than the frame has room for. Otherwise I get an answer, and never a panic.

## Other rules
- A cut goes where the pictures' shapes put it. Importance decides which tree wins, and no picture is cropped just to give another more area. So two pictures of the same shape and limit, alone in a frame, share it equally whatever their importance.
- When a tree's shape isn't the frame's, pictures with higher crop limits take more of the cropping. A limit of 100 allows any tile at all.
- A cut is rounded to the nearest pixel, unless that breaks a crop limit and another pixel might not. If a picture with a limit of 0 reaches right across one of its parts, it goes to the nearest place that lets that picture have its exact proportions, where the other limits allow. Otherwise it doesn't look ahead to how the cuts inside its parts will round.
- A crop that's exactly at its limit is acceptable. Rounding to whole pixels counts as cropping, so a limit of 0 needs a tile of exactly the picture's proportions.
- Pictures are never rotated, and their order in the list doesn't say where they go.
- A budget of 0 gives a plain grid, with as many rows as suit the pictures' typical shape. It's acceptable only if it keeps to the limits.
- Only the best score is sure not to fall with more budget. A better layout replaces all that are like it, so the others can change or become fewer.
- Of two layouts with the same score, the one that was found first comes first.
