# Reviews

## 2027-01-08, at 6297789
Three bugs, all small. None is in swaps, and none breaks a proved rule. Unless a case says otherwise, the gutter is 8, the seed is 1, the budget is 20,000, importance is 1 and limits are 20.

### Bugs, worst first
**1. A spread whose limits are all equal is overcropped, though moving one cut by a pixel would keep them.**
- Input: a 3:1 that may cross, a 4:3 and a square, in 2408 by 1611 with a fold at 1204.
- Right answer: `:acceptable`. The 3:1 is 2408 by 643, over two tiles of 1200 by 960. They lose 19.9%, 6.25% and just 20%, and score 783,751. README.md says that one picture across two that face each other "keeps its limits just when some cut would", and NOTES.md that a cut goes to the nearest pixel that keeps the limits.
- What it did: `:overcropped`, with a score of -166 and heights of 642 and 961, for seeds 1 to 5 and also with a budget of 2,000,000. *Lowering* the 4:3's limit to 19 or 10 gives the right answer.
- It's rare: 28 of 4,590 such spreads, in frames whose height only just allows the limits. All 28 had equal limits, as the default gives.

**2. A spread with mixed limits can take three or four times as long as the same call without a fold.**
- Input: 30 pictures in 7200 by 3600, with a gutter of 10 and a fold at 3600. The first is a 4:1 of importance 30. The other 29 are 3:2, 2:3, 4:3, 3:4, 1:1 and 16:9 in turn, with limits of 10 and 50 in turn.
- Right answer: "no more than about twice as long" (NOTES.md), and "up to about 1.5 times" if none may cross (README.md).
- What it did: 32 ms without the fold, 96 ms if all may cross, and 68 ms if none may. By callgrind, that's 2.9 and 2.1 times the instructions. Seeds 2 to 5 took from 1.7 to 3.0 times as long if all may cross, and from 1.8 to 2.0 if none may.
- A larger case: 10,000 of those six shapes in turn, where picture `i` has importance `1 + i % 4`, a limit of `5 + i % 50` and the four placings in turn. The frame is 2^31 - 1 a side, with a gutter of 9 and a fold at 2^30, and the budget is 100. That took 313 ms against 82 ms, and 100,000 took 4.3 s against 1.1 s.

**3. A layout with large tiles is offered twice, once upside down.**
- Input: a 3:2 of importance 2, a 16:9 with a limit of 0, and a square of importance 3 with a limit of 100, in 800 by 1200.
- Right answer: the stack of all three is offered once. README.md rules out a mirror image unless its tiles are small.
- What it did: the first layout stacks them from the bottom, 427, 450 and 307 high. The third stacks them from the top, 436, 450 and 298 high. There the 3:2 also stops 1.75 points short of its limit, where NOTES.md allows a pixel and a point. Seeds 2 and 3 do the same.

### For the owner to decide
README.md names each of these gaps, so they aren't counted as bugs.
- **A picture that crosses with a column beside it is often missed.** Take a 1600 by 796 of importance 2 that may cross, two 400 by 1600 and two squares, in 2416 by 1600 with a fold at 1208. They fit uncropped, and score 999,983. Seeds 2 and 3 give 639,932. With limits of 5, seeds 3 to 5 give `:overcropped`. A budget of 500,000 finds it for all five seeds. Of spreads of five that were cut from a known answer, with limits of 5, 5 of 40 with one column were overcropped, and 17 of 40 with two.
- **A swap accepts the wrong frame.** README.md's layout for 1200 by 800 is swapped as `:acceptable` with a frame of 2400 by 1600, or with a gutter of 30, and keeps its old sizes. A tile that was moved by hand onto another isn't noticed either.
- **A swap refuses the same proportions in other numbers.** With README.md's 6000 by 4000 given as 3 by 2, it fails with `:mismatched_tile(0)`. A caller that searches with thumbnails' sizes and swaps with the originals' would meet that.
- **Many equal pictures can do worse than plain columns.** 120 of 3:2 in 2400 by 2400 score 919,938, just as with a budget of 0. Nine columns made by hand score 990,945.
- **A limit of 0 seldom works with odd sizes.** A 1001 by 667 with that limit, a square and a 3:4 are overcropped in 1200 by 800. A limit of 1 is acceptable.

### What was tried
All of it ran through a program that added the package by `stet add`, and was checked by separate code in Python.
- 20,000 random calls of 0 to 10 pictures, with sides, gutters, folds, seeds, counts and importances out to the ends of their ranges. None panicked. In the 11,981 that were answered, the cover, placings, crops, `centered()` and score were right, and doubling the budget never lowered the best score.
- 23,601 swaps in runs on those layouts, and swaps with positions out of range, other frames, reordered pictures and edited tiles.
- Frames and spreads of 2 to 20 pictures cut from a known answer, and 2 to 120 pictures of one shape.
- Changing one argument at a time: the fold, the placings, a limit, the count and the budget.
- 100,000 pictures on the largest spread, with a swap and its undoing, and the demo.

## 2027-01-08, at e546441, a second review
Two more bugs, both in spreads where a picture may cross. Neither breaks a proved rule. The defaults are the first review's, and so is the code, so its three bugs are still open.

### Bugs, worst first
**1. Raising a limit turns an acceptable spread of two pictures into an overcropped one, at any budget that was tried.**
- Input: a square that may cross and a 2:3, in 2400 by 1600 with a fold at 1200. Give the square a limit of 5, and then the default of 20.
- Right answer: `:acceptable` both times. With 5, the 2:3 is 872 wide and loses 18.25%, and the square is 1520 wide, crosses with its fifth and loses 5%. That scores 785,576, and keeps limits of 20 too. README.md says that "a higher limit makes more trees acceptable".
- What it did: with 20, `:overcropped` with a score of -52,500, for seeds 1 to 5 and also with a budget of 2,000,000. Limits of 4 to 6 are acceptable, 7 to 11, 20 and 25 aren't, and 26 is again. So README.md's advice, to raise the limits or the budget, hides the better layout.
- It can also spoil a spread without warning. Take a 3:2 that may cross, a 3:2, a square and a 16:9, in 2400 by 1500 with a fold at 1200. They score 817,428 if the square's limit is 5, and 331,816 if it's 20, for those same seeds and budgets.
- In spreads of two to four ordinary shapes, lowering one limit from 20 to 5 or 10 made an overcropped outcome acceptable 45 times in 28,704. Unlike the first review's bug 1, this is no near miss: the square ends up five points over.
- README.md also says that "a cut is never moved to make up the fifth". If the owner means that to hold here too, then it's the sentence on higher limits that's wrong.

**2. With the default limits, a spread's two best layouts are mirror images.**
- Input: a 3:2 that may cross, a square, a 2:3 of importance 2, a 3:4 of importance 2 and a 2:3, in 2400 by 1200 with a fold at 1200.
- Right answer: that arrangement is offered once. README.md rules out a mirror image unless its tiles are small, and no side here is under 387.
- What it did: both have the 3:2 across the fold, below the square and the last 2:3, with a column on each side. The first scores 770,315, and its columns are 709 and 801 wide. The second is the same from right to left, scores 764,399, and has columns of 791 and 713. No side differs by more than 10 pixels. Seeds 2 to 4 give the same two scores.
- The first review's bug 3 needed a limit of 0. Here no picture is within 7 points of its limit.

### For the owner to decide
README.md or NOTES.md names each of these gaps, but the first two are larger than they sound there.
- **Letting one picture cross can cost 30% of the score,** where NOTES.md says "a little". Take a 3:2, 2:3, 4:3, 3:4, square, 16:9 and 3:2, of which the first and the sixth have importance 10, with limits of 5, in 2400 by 800 with a fold at 1200. With a seed of 7, they score 867,544. If the last may cross, they score 610,337, and nothing crosses. Twice the budget gets it back. Of 540 such calls, 24 lost over a tenth with limits of 5, and 1 did with limits of 20.
- **An ordinary budget can give fewer layouts than were found.** README.md has only seen that with a budget such as 100. Take 200 of those first six shapes in turn, all of importance 1 with limits of 5, in 7200 by 3600 with a fold at 3600. With a seed of 8, they get one layout, even with a count of 100. Yet smaller budgets show that the search passed through at least ten that are acceptable and distinct, and five of them score 818,424 or more. This was only seen in spreads of 150 or more pictures, with limits of 5 or 10.

### What was tried
This review looked mostly at how answers relate to each other, and at searches of 30 to 1,000 pictures. It used a program that added the package by `stet add`, which took 108 s on four cores.
- 29,771 calls of two to four pictures, each against the same call scaled, in reverse order, transposed or mirrored, and with one limit raised. Scaling changed nothing, and transposing nothing of note. Seven mirrored spreads and one reversed one differed by over 20,000 in score, but none changed its kind of outcome.
- How evenly 28,112 offered layouts share their cropping, with up to 14 pictures and mixed limits, and raising limits that weren't reached. Without a limit of 0, one layout was uneven by more than two points beyond rounding. With one, 575 of 13,901 were, as NOTES.md allows.
- 20,000 pairs of pictures within a pixel of their limits, in frames of up to about 10^9 a side, against exact fractions. All were right.
- 4,000 calls of four to eight pictures with equal limits and no crossing. None was overcropped where a budget of 500,000 wasn't.
- One picture with 10% to 75% of the importance among 10 to 300, 10:1 panoramas, banners, wide gutters, a narrow flap for a page, and one picture that names a page against all the rest.
- README.md's three samples and `Length.of` and its like, the largest count, and a budget of 10,000,000, whose memory didn't grow.
- 24 calls built natively, as JavaScript and as Wasm, which gave the same scores.
