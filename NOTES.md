# Notes

## Open questions about the spec
- **What are the user's "random numbers"?** They're taken to be a seed. The package reads no clock and no other source of chance.
- **Is there a gutter round the frame's edge?** It's taken that there isn't: gutters lie only between pictures. For a margin, pass a smaller frame.
- **Whose is the crop limit?** The spec says "its limit" but doesn't list it among the inputs. Each picture has its own, a whole percentage of its area, 20 unless it's given.
- **When are layouts distinct?** Mirror images and small changes would be no real choice, so they're taken not to be. README.md has the rule.
- **What if no layout keeps to the crop limits?** The closest one is returned, in a case of its own that a caller can't mistake for an acceptable one.

## Rules that must always hold
1. My frame is filled exactly: every pixel belongs to one picture or one gutter, and nothing sticks out.
2. Every picture that I chose appears once, and isn't stretched.
3. Every gutter has the width that I asked for, and no two pictures are closer than that.
4. A layout that crops one of my pictures beyond its limit is never offered as acceptable.
5. More budget never gives me a worse best score.
6. The layouts that I'm offered differ from each other, and the best comes first.
7. I'm refused only if I give no pictures, or more than the frame has room for.
