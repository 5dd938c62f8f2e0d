# Reviews

## 2027-01-07, of 1fbb8c1

One bug, in speed. No wrong answer and no panic was found.

### What was tried
All of it went through a program that imports the package, in an optimized build.
- 28,000 random regions of 0 to 5 axes, against a brute-force model written for this review. They
  had equations, many ties, limits that repeat or add up others, numbers at the ends of 64 bits and
  odd labels. Every field of each shape agreed, including which limits are chosen.
- 70,000 views of those, with and without windows, against the same model. Each was asked for again
  with the redundant limits removed and the rest shuffled. All agreed. So did the text of points,
  `to_floats`, and some refusals tried by hand.
- Times for pyramids, prisms and balls of 1,000 faces, mixes of 8 to 30 ingredients, ratio rules,
  cross-polytopes and assignment problems, in different orders and with limits repeated. No view
  took over 2 s.

### Bug: redundant equations can turn a fraction of a second into minutes
**Input.** Call this "the mix with m rules". It has ten axes, j = 0 to 9, and in this order:
- `some j`: x[j] >= 0
- `total`: the sum of all ten is exactly 100
- `rule i`, for i = 1 to m: the sum of c[j] * x[j] is at most 11 times the sum of c, where c[j] is
  (i + 1)^(j + 1) mod 23

Add limits that change nothing, such as `exactly("idle {k}", List.filled(10, 0), 0)`, and ask for
the shape. A user gets those from a table with a row for each thing that the mix must have none of,
where no ingredient has it.

**Right answer.** The same shape with more labels in `redundant`, in about the same time. Such
equations are allowed, and README.md says that equations and limits that change nothing cost little.

**What it did.**

| The mix with | And | All the `add`s | `shape` |
|-|-|-|-|
| 13 rules (2,804 corners) | nothing more | 0.08 s | 0.06 s |
| 13 rules | 100 idle equations after | 0.6 s | 0.2 s |
| 13 rules | 150 idle equations after | 0.7 s | **28 s** |
| 13 rules | 150 idle equations before | **26 s** | **32 s** |
| 13 rules | 200 copies of `total` after, with new labels | 0.9 s | **8 s** |
| 13 rules | 400 of 0 <= 0 after | 0.9 s | **33 s** |
| 13 rules | 400 of 0 <= 1 after | 0.9 s | 0.1 s |
| 20 rules (7,244 corners) | nothing more | 0.2 s | 0.2 s |
| 20 rules | 350 idle equations after | 4 s | **stopped after 8 minutes** |

The slow shapes that finished were right.

### Known gaps, for the owner to decide
README.md or NOTES.md names each of these, and each could hurt a user.
1. **Asking why a mix is impossible can take minutes, depending on a label.** On n axes, add `total`:
   the sum is exactly 100, then each `max j`: x[j] <= 5, then each `min j`: x[j] >= 1. The adds take
   1 ms. `shape` rightly names `total` and every `max`, but takes 0.9 s for n = 14, 18 s for 16 and
   **7 minutes for 18**. With `total` renamed `all`, 18 takes 0.02 s. Is that "a few dimensions"?
2. **Giving each limit twice costs more than the README's "several times".** The mix with 20 rules
   goes from 0.5 s in all to 21 s, and the one with 13 from 0.14 s to 3.3 s.
3. **The order of adding can change the time a great deal.** Take the 1,024 limits
   ±x[0] ± … ± x[9] <= 10, which leave 20 corners. Adding them takes 0.02 s with the signs in
   counting order, and about a minute shuffled. The README warns that corners can grow
   exponentially, but not that those on the way count too.
4. **A corner can overflow though each of its coordinates fits,** since they share a denominator.
   With 4294967291x = 1 and 4294967279y = 1, both `shape` and `view` report overflow.

### What's called proved
Each rule in README.md has claims that support it. The one on overflow said "in lowest terms",
which hid gap 4. In a scratch copy, proved.stet did catch an overflow planted in `to_floats`.
