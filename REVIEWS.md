# Reviews

## 2027-01-08, at e19b20c
I found one bug, which is about speed, and no wrong answer, panic or lost drag.

### Bug: a small scribble inside nested pieces takes a board minutes
**Input.** Let `square(h)` be (-h,-h) (h,-h) (h,h) (-h,h).
1. Make a board of `square(2000)`.
2. With `add_all`, add `square(h)` as a closed blade for each `h` from 2 to 1001. That leaves 1,000 rings around a center, as on a contour map.
3. With `add`, add one drag of 200 points, where point `i`, from 0, is `Point.from_floats(cos(i * i), sin(i * i))`. It stays within 1 of (0,0), so it touches only the center piece.

**Right answer.** Step 3 should take a fraction of a second. The board's ticket asks that a drag feel immediate, also late in the work, and a new board that's given all 1,001 blades at once finds the same 7,567 pieces in 0.16 s. README.md warns of a scribble of long strokes *over* many pieces, but this one is over a single piece, and the others don't change.

**What it did.** Step 3 took 101 s. With only 100 rings it took 10 s, against 0.15 s for a new board. The pieces were right. It also happens when the rings are separate shapes: with 300 nested frames, a scribble of 200 points in the innermost hole touches nothing, and took 17 s.

### For the owner to decide
- **Should `on_grid` refuse a piece?** The ticket says "any piece", and NOTES.md already asks this. Every refusal that I checked was of rings that really weren't valid, but it isn't only slivers that can't be saved:
  - A square of side 1,000 with the pinhole (5,5) (16/3,5) (5,16/3) is refused whole at step 1.
  - README.md's advice to try a finer step may never help. Cut the square (0,0) (9,0) (9,9) (0,9), with the hole (2,2) (2,1) (3,1), by (-1,1) (11,5). The first piece is refused at steps 1, 1/10, 1/100, 1/1000, 1/10^6 and 1/10^30, since its hole touches the cut. It's given at 1/2.
- **Should README.md warn that `area()` can take far longer than the cut?** Take the polygon (n,-2) (0,-2), followed by the floats (i, sin(i * i)) for each `i` below n, and cut it by the floats (-1.1, 0.013) (n + 1.3, 0.021). With n = 100,000 the cut takes 0.6 s, and the first piece's `area()` takes 166 s. With n = 10,000 they take 0.06 s and 1.6 s. I don't count it as a bug, since the exact answer's denominator has 5.4 million bits, and adding the terms in pairs still took 46 s.

### What I tried
- A caller, checked against a separate model in exact fractions: about 92,000 valid and invalid polygons, 12,000 cuts and divisions, 35,000 additions to boards and 180,000 requests for a piece on a grid. It compared the pieces, their order, corners, origins, slits, parents, areas and directions, the stretches, and what's refused, but not a refusal's reason.
- Those had many ties, touching rings, repeated points, blades aimed at corners and along edges, empty additions, and second cuts of pieces and of rounded copies. Coordinates were small, near 2^53 and 2^63, made from floats, and scaled by 10^320 and 10^-330.
- 60,000 conversions to and from floats, including subnormal, halfway and overflowing ones.
- Times for stars, spirals, scribbles, a saw, 20,000 holes at one point, 20,000 blades through one point, and 400,000 repeated points. A short drag on one piece with 100,000 points takes about 0.25 s each time.
- README.md's three examples, from a new project after `stet add`. They print what it shows.
