# Reviews

## 2027-01-07, of 1fbb8c1

One bug, in speed. No wrong answer and no panic was found.

### What was tried
All of it went through a program that imports the package, in an optimized build.
- 28,000 random regions of 0 to 5 axes, against a brute-force model written for this review. They
  had equations, many ties, limits that repeat or add up others, numbers at the ends of 64 bits and
  odd labels. Every field of each shape agreed, including which limits are chosen.
- 70,000 views of those, with and without windows, against the same model. Each was asked for again
  with the redundant limits removed and the rest shuffled. All agreed. So did the text of points,
  `to_floats`, and some refusals tried by hand.
- Times for pyramids, prisms and balls of 1,000 faces, mixes of 8 to 30 ingredients, ratio rules,
  cross-polytopes and assignment problems, in different orders and with limits repeated. No view
  took over 2 s.

### Bug: redundant equations can turn a fraction of a second into minutes
**Input.** Call this "the mix with m rules". It has ten axes, j = 0 to 9, and in this order:
- `some j`: x[j] >= 0
- `total`: the sum of all ten is exactly 100
- `rule i`, for i = 1 to m: the sum of c[j] * x[j] is at most 11 times the sum of c, where c[j] is
  (i + 1)^(j + 1) mod 23

Add limits that change nothing, such as `exactly("idle {k}", List.filled(10, 0), 0)`, and ask for
the shape. A user gets those from a table with a row for each thing that the mix must have none of,
where no ingredient has it.

**Right answer.** The same shape with more labels in `redundant`, in about the same time. Such
equations are allowed, and README.md says that equations and limits that change nothing cost little.

**What it did.**

| The mix with | And | All the `add`s | `shape` |
|-|-|-|-|
| 13 rules (2,804 corners) | nothing more | 0.08 s | 0.06 s |
| 13 rules | 100 idle equations after | 0.6 s | 0.2 s |
| 13 rules | 150 idle equations after | 0.7 s | **28 s** |
| 13 rules | 150 idle equations before | **26 s** | **32 s** |
| 13 rules | 200 copies of `total` after, with new labels | 0.9 s | **8 s** |
| 13 rules | 400 of 0 <= 0 after | 0.9 s | **33 s** |
| 13 rules | 400 of 0 <= 1 after | 0.9 s | 0.1 s |
| 20 rules (7,244 corners) | nothing more | 0.2 s | 0.2 s |
| 20 rules | 350 idle equations after | 4 s | **stopped after 8 minutes** |

The slow shapes that finished were right.

### Known gaps, for the owner to decide
README.md or NOTES.md names each of these, and each could hurt a user.
1. **Asking why a mix is impossible can take minutes, depending on a label.** On n axes, add `total`:
   the sum is exactly 100, then each `max j`: x[j] <= 5, then each `min j`: x[j] >= 1. The adds take
   1 ms. `shape` rightly names `total` and every `max`, but takes 0.9 s for n = 14, 18 s for 16 and
   **7 minutes for 18**. With `total` renamed `all`, 18 takes 0.02 s. Is that "a few dimensions"?
2. **Giving each limit twice costs more than the README's "several times".** The mix with 20 rules
   goes from 0.5 s in all to 21 s, and the one with 13 from 0.14 s to 3.3 s.
3. **The order of adding can change the time a great deal.** Take the 1,024 limits
   ±x[0] ± … ± x[9] <= 10, which leave 20 corners. Adding them takes 0.02 s with the signs in
   counting order, and about a minute shuffled. The README warns that corners can grow
   exponentially, but not that those on the way count too.
4. **A corner can overflow though each of its coordinates fits,** since they share a denominator.
   With 4294967291x = 1 and 4294967279y = 1, both `shape` and `view` report overflow.

### What's called proved
Each rule in README.md has claims that support it. The one on overflow said "in lowest terms",
which hid gap 4. In a scratch copy, proved.stet did catch an overflow planted in `to_floats`.

## 2027-01-07, a second review, of 8268c75

Two bugs, both in speed. No wrong answer and no panic was found. The code hasn't changed since the
review above, so its bug and gaps still stand.

### What was tried
All of it went through programs that import the package. Times are for an optimized build.
- 4,200 random regions of 6 to 9 axes, with equations, ties and up to 700 limits that change
  nothing, against exact linear programming written for this review. It checked the choices that
  are only tested: `conflict`, `flattening`, `redundant`, and what forms each side of a view on two
  axes. All agreed.
- 4,000 regions and 8,000 views in JavaScript and WebAssembly builds, with labels beyond ASCII, and
  numbers and windows around 2^53 and 2^63. Their corners, outlines, labels and errors matched the
  native build's, even though they also saved copies of each region, added limits and went back.
- Times for about 2,900 random mixes of 8 to 10 ingredients, with ratio, group and gap rules, and
  three views of each. No view that finished took over 2 s. Of 3,000 runs, about 70 were stopped at
  12 s and not followed up, 54 of them while still adding.
- Times for transport problems, chains of clearances, two-pointed pyramids, views that hide hundreds
  of rays, mixes with amounts worked out by equations, and limits added after a conflict.
- Both of the README's programs, run in a new project. `stet prove` passed on the first, under
  `must only panic explicitly`, and `stet release` on the second. The times were as the README says.

### Bug 1: adding limits to a region that's already empty can take minutes
**Input.** Ten axes, j = 0 to 9, and in this order:
- `too far`: x[0] >= 1, and `too near`: x[0] <= 0. From here on, `is_empty()` is true.
- `clear i`, for i = 1 to m: the sum of c[j] * x[j] is at most 100, where c[9] is -1 and every other
  c[j] is (((i + 1)^(j + 1) mod 1009) mod 41) - 20

A user gets this by loading a table of clearances that has a slip in its first rows, and then asking
what the conflict is.

**Right answer.** Empty, with the conflict `too far` and `too near`, in well under a second. No
later limit can bring a point back. README.md puts the cost of `add` down to corners, and says that
hundreds of limits around an empty region cost little. This isn't gap 3 above, since the region has
no corners at any step after its second limit.

**What it did.** The answers were right.

| Input | All the `add`s |
|-|-|
| m = 50 | 0.8 s |
| m = 100 | **55 s** |
| m = 150 | **4.5 minutes** |
| m = 150, with x[9] <= 1000 added just after `too near` | 0.003 s |
| The same on nine axes, with c[8] = -1 and m = 300 | **2.4 minutes** |
| The same on eight axes, with c[7] = -1 and m = 300 | 5 s |

### Bug 2: equations that aren't redundant can make `shape` take minutes too
This looks like the first review's bug, but no limit here is redundant, so a cure that only skips
such limits would miss it. It takes more than "a few dimensions", though the region itself has nine.

**Input.** The first review's "mix with m rules", with k more axes on which its limits are 0. Then
`nutrient i`, for i = 1 to k: the sum over j = 0 to 9 of ((i + 1)^(j + 1) mod 101) * x[j], less
x[9 + i], is exactly 0. That's how a user gets an axis for each nutrient, so as to draw it.

**Right answer.** The mix's own corners and edges, with more coordinates, in a few seconds at most.
README.md says that equations cost little.

**What it did.** The counts of corners, edges and faces were right.

| The mix with | k | All the `add`s | `shape` |
|-|-|-|-|
| 13 rules (2,804 corners) | 0 | 0.05 s | 0.03 s |
| 13 rules | 30 | 1.2 s | 0.2 s |
| 13 rules | 32 | 1.6 s | **10 s** |
| 20 rules (7,244 corners) | 50 | 12 s | 2 s |
| 20 rules | 60 | 15 s | **3.6 minutes** |

### Known gaps, for the owner to decide
These follow the four above. README.md names both.

5. **Three-digit coefficients can leave a ten-ingredient mix with nothing to draw.** Take the mix
   with 13 rules, with mod 997 in place of mod 23. Its shape overflows, and so do its views on
   (0, 1) and (0, 1, 2). With mod 101 all three work. The overflow is reported, as it should be, but
   there's no way to ask for rounded corners. Are prices in cents "small integer coefficients"?
6. **A view of a triangle can take 14 s.** With 100 ingredients, each at least 0, and a total of
   100, `shape` takes 0.01 s and the view on (0, 1) takes 14 s. With 60 it takes 2 s.
