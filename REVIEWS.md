# Reviews

## 2027-01-08, at e19b20c
I found one bug, which is about speed, and no wrong answer, panic or lost drag.

### Bug: a small scribble inside nested pieces takes a board minutes
**Input.** Let `square(h)` be (-h,-h) (h,-h) (h,h) (-h,h).
1. Make a board of `square(2000)`.
2. With `add_all`, add `square(h)` as a closed blade for each `h` from 2 to 1001. That leaves 1,000 rings around a center, as on a contour map.
3. With `add`, add one drag of 200 points, where point `i`, from 0, is `Point.from_floats(cos(i * i), sin(i * i))`. It stays within 1 of (0,0), so it touches only the center piece.

**Right answer.** Step 3 should take a fraction of a second. The board's ticket asks that a drag feel immediate, also late in the work, and a new board that's given all 1,001 blades at once finds the same 7,567 pieces in 0.16 s. README.md warns of a scribble of long strokes *over* many pieces, but this one is over a single piece, and the others don't change.

**What it did.** Step 3 took 101 s. With only 100 rings it took 10 s, against 0.15 s for a new board. The pieces were right. It also happens when the rings are separate shapes: with 300 nested frames, a scribble of 200 points in the innermost hole touches nothing, and took 17 s.

### For the owner to decide
- **Should `on_grid` refuse a piece?** The ticket says "any piece", and NOTES.md already asks this. Every refusal that I checked was of rings that really weren't valid, but it isn't only slivers that can't be saved:
  - A square of side 1,000 with the pinhole (5,5) (16/3,5) (5,16/3) is refused whole at step 1.
  - README.md's advice to try a finer step may never help. Cut the square (0,0) (9,0) (9,9) (0,9), with the hole (2,2) (2,1) (3,1), by (-1,1) (11,5). The first piece is refused at steps 1, 1/10, 1/100, 1/1000, 1/10^6 and 1/10^30, since its hole touches the cut. It's given at 1/2.
- **Should README.md warn that `area()` can take far longer than the cut?** Take the polygon (n,-2) (0,-2), followed by the floats (i, sin(i * i)) for each `i` below n, and cut it by the floats (-1.1, 0.013) (n + 1.3, 0.021). With n = 100,000 the cut takes 0.6 s, and the first piece's `area()` takes 166 s. With n = 10,000 they take 0.06 s and 1.6 s. I don't count it as a bug, since the exact answer's denominator has 5.4 million bits, and adding the terms in pairs still took 46 s.

### What I tried
- A caller, checked against a separate model in exact fractions: about 92,000 valid and invalid polygons, 12,000 cuts and divisions, 35,000 additions to boards and 180,000 requests for a piece on a grid. It compared the pieces, their order, corners, origins, slits, parents, areas and directions, the stretches, and what's refused, but not a refusal's reason.
- Those had many ties, touching rings, repeated points, blades aimed at corners and along edges, empty additions, and second cuts of pieces and of rounded copies. Coordinates were small, near 2^53 and 2^63, made from floats, and scaled by 10^320 and 10^-330.
- 60,000 conversions to and from floats, including subnormal, halfway and overflowing ones.
- Times for stars, spirals, scribbles, a saw, 20,000 holes at one point, 20,000 blades through one point, and 400,000 repeated points. A short drag on one piece with 100,000 points takes about 0.25 s each time.
- README.md's three examples, from a new project after `stet add`. They print what it shows.

## 2027-01-08, a second review, at 4671623
I looked where the first review didn't. I found two bugs, both about speed, and no wrong piece, panic or lost drag. The code hasn't changed since that review, so its bug is still open too.

### Bug: the order of the blades turns 2 seconds into minutes
**Input.** A sheet of n by n tiles, each with one short blade of its own.
1. For each `i` below n * n, let `x = 10 * (i % n)` and `y = 10 * (i / n)`. Shape `i` is (x,y) (x+8,y) (x+8,y+8) (x,y+8), and blade `i` is (x+4,y-1) (x+4,y+9).
2. Make a board of the shapes, and give it all the blades in one `add_all`, in a mixed order: blade `k * 7919 % (n * n)` goes in position `k`. Saved cuts that aren't sorted by place would come like that.

**Right answer.** It should take about as long as with the blades in order, since each meets just one tile's bounding box, and no other blade. None of README.md's slow cases is like this, and it offers `add_all` on a new board as the fast way.

**What it did.** The pieces were the same either way.

| Tiles | In order | Mixed |
|-|-|-|
| 10,000 | 0.2 s | 1.1 s |
| 40,000 | 0.8 s | 23 s |
| 90,000 | 2 s | 217 s |

### Bug: one smooth drag across slanted strips takes seconds to minutes
This is akin to the first review's bug, but the drag never crosses itself, and no pieces are nested.

**Input.**
1. Make a board of (0,0) (n,0) (n,n) (0,n), and hatch it by one `add_all` of the blades (i-n,0) (i,n), for `i` from 1 to 2n - 1.
2. Add one gentle wave of m points. With `t = i / m`, point `i` has the floats `n * (0.1 + 0.8 * t)` and `n * (0.5 + 0.1 * sin(tau * t))`.

**Right answer.** Step 2 should take no longer than a new board does for all the blades at once. README.md warns of a scribble of long strokes, because of its crossings, but these strokes are short and have none. Its case of very many pieces has some 50,000, and takes 0.2 s.

**What it did.** The pieces were the same either way.

| n | m | Pieces afterward | Step 2 | A new board |
|-|-|-|-|-|
| 1,000 | 200 | 2,799 | 0.9 s | 0.04 s |
| 1,000 | 2,000 | 2,799 | 13 s | 0.1 s |
| 2,000 | 10,000 | 5,599 | 124 s | 0.3 s |

A disc in 3,600 wedges is slow too: a circle of 2,000 points near its center takes 15 s, against 0.4 s.

### For the owner to decide
- **Should a hole that crosses the outline be refused as `:disconnected`?** The square (0,0) (6,0) (6,6) (0,6), with the bow-tie hole (4,1) (4,-1) (6,-1) (2,1), is rightly refused, but with "the rings touch in a way that splits the polygon into separate parts". Three edges cross at (4,0), half of the hole is outside, and the square less the hole is connected. With (5,-1) for (6,-1), it says that the edges cross. I don't count it as a bug, since by README.md's rule of odd edges the stray half is a second part. But the words could send a user looking for the wrong fault.
- **Is README.md's warning about `divide` and a large polygon enough?** It says only that `divide` "saves less". Divide the 20,000 floats (cos(i * i), sin(i * i)), like a tracker at rest, by a regular polygon of radius 1,000 around (0,0). They never come near its border, so there's one stretch. That takes 7 s with 100 corners, 46 s with 10,000 and 136 s with 100,000.

### What I tried
- The reasons for 400,000 answers from `Polygon`, with shared points and edges that meet in their middles, and for 13,000 from `on_grid`, against a separate model. It disagreed on 43, and the 12 that I read were bow-tie holes like the one above.
- 450 mazes with known rooms, of up to 40 by 40 cells, mirrored and sheared by whole, fractional and float amounts. After each of 7,500 additions or undos, by a saved copy of the board, the areas and the slits' lengths were right. The final pieces were valid, and equal to a new board's.
- 200 tasks that each add a drag to a copy of one board. They gave the same pieces as one at a time, and left the board alone.
- A caller as JavaScript, by `stet run --js`. Its 8,900 lines of output matched the native ones, with coordinates near 2^31, 2^53 and 2^63.
- Wasm, only by `stet test --wasm tests/cutting.tests`, which passes. `stet run --wasm demo/main.stet` and a `--dev --lib wasm` build stop with "This is a bug in Stet", about `Visit`'s `where`. Without `--dev`, the library builds.
- Times for coastlines, a blade along a whole border, 1,000 laps, spirals, combs both ways, floats down to 10^-270, large invalid polygons, and thousands of small additions. Repeated float drags along one slanted ruler leave many slivers, and the 50th takes 3.6 s.
- The demo's printed output, and the times from test/page.stet and test/large.stet, which are about what README.md says.
