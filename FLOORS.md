# Why a floor is never too high
A *floor* is a number that a setting's squared error can't be below. If it's above the error of the
best setting so far, there's no need to try that setting. This page is the argument that the floors
hold for the plain version's own F32 arithmetic. It's written by hand, and isn't machine-checked.
floors.tests repeats its allowances, so change the two together. A day's *demand* is what it counts
as, which for a sold-out day is an estimate.

## The idea
Take one product, and settings with gains α, β and γ for the level, the trend and the season. Give
each scored day any weight w. Going back from the last day, let a, b and c be how much the level, the
trend and that weekday's season, as they stand after the day, count in the weighted forecasts of the
later days. They start at 0, and each scored day does this:

    a' = a + w        b' = b + a'        c' = c + w

A weekday that starts late takes its c from a. None of that depends on the gains. Now add up the
weighted demand, less what the starting seasons account for, and call that r. Each day's demand is its
forecast plus its miss, and the forecasts are made of earlier misses, so for *any* gains

    r = Σ miss · v,    where v = w + α a + β b + γ c.

By the Cauchy-Schwarz inequality, Σ miss² ≥ r² / Σ v². That's a floor, and Σ v² is just a quadratic
in the gains.

A *probe* picks the weights that make v equal to its own misses. Then r is its squared error, and the
floor is exact at its gains. Any blend of the probes' weights gives a floor too, and the best is

    Σ miss² ≥ rᵀ Q⁻¹ r,    where Q[i, j] = Σ vᵢ vⱼ for probes i and j.

## The sums
Write G(x) for the matrix Σ xᵢ xⱼ, and S(x, y) for Σ (xᵢ yⱼ + yᵢ xⱼ). Q has a term for each G and S of
w, a, b and c. Six sums over the days give all ten, because some telescope. These are their edges:

| Edge | What it is |
|-|-|
| Ea, Eab | G(a) and S(a, b) at the start of the history, plus what they lost at late starts |
| Eb | G(b) at the start of the history |
| Ec | G(c) at the start of the history, over the seven weekdays |

    S(w, a) = Ea - G(w)                  S(a, b) = Eb + G(a) + Ea - Eab
    S(w, b) = Eab - 2 (G(a) + Ea)        S(a, c) = G(a + c) - G(a) - G(c)
    S(w, c) = Ec - G(w)                  S(b, c) = G(b + c) - G(b) - G(c)

## Rounding
An F32 operation is off by at most u = 2⁻²⁴ of its result. Below, |x| is the root of the sum of x² over
the scored days, and R is |miss|. D is the batch's days, K its weeks, Y the product's peak demand
and f its number of late starts. Second-order terms are at most D u of the first-order ones, so they're
covered by taking u a sixteenth larger, and by giving no floors beyond 65,536 days. Underflow is far
too small to matter, since the first miss that isn't 0 is a whole number. The sizes are

    W² = |w|²    A² = |a|² + W² + Ec    B² = |b|² + A²    C² = |c|² + W² + Ec

**In a run.** The sum for r holds for the computed values too, if each rounding is added to it as a
term. One in an estimate is multiplied by its influence a, b or c, and one in an influence by its
estimate. So it's enough to know how large the estimates are, and the run needn't be stable:
- The trend is a sum of β · miss, so its norm is at most β D R.
- A season moves from its start by a sum of γ · miss. That's at most γ √K R, with a norm of γ K R.
- The level is the demand, less the season and part of the miss.
- So the seasons start below Y + f (2 Y + R + γ √K R), since each late start builds on the last.

The norms of the level and the seasons are then below V, which has room for the misses and the late
starts' own roundings:

    V = (√D + 2 f) (2 Y + f (2 Y + R + γ √K R)) + γ K R + 4 R
    r is off by at most  u V (3 A + 2 C + 4 W) + 2 u β (D + 4) R (A + B)

That's a fixed part plus p R, where p = p0 + β pβ + γ pγ. It applies once to the settings that the floor
is for, and once to the probe's own run. Let x be both fixed parts, plus the probe's own p R and the
rounding of its sum of squares. For a blend κ of the probes, and any positive s, t and E,

    (κ · r)² ≤ (|v| R + Σ |κᵢ| pᵢ R + Σ |κᵢ| xᵢ)²
             ≤ (|v|² + Σ κᵢ² pᵢ² / s + Σ κᵢ² xᵢ² / (t E)) · ((1 + 4 s) R² + 4 t E)

So `allow_for_runs` adds pᵢ² / s and xᵢ² / (t E) to Q's diagonal, takes 4 t E off the result and
divides it by 1 + 4 s. It takes off a share of (D + 16) u more for the plain version's sum of squares.
To keep Q a quadratic, it counts p² as 3 (p0² + β² pβ² + γ² pγ²), which is never less.

**In Q.** The sums are made a block at a time, so each is off by at most ε = (rows in a block + blocks) u
of the product of its two norms. Each step of a telescoping sum adds a few u more. An error of at most
ε yᵢ yⱼ in every entry is covered by adding 4 ε yᵢ² to the diagonal, and no gain is negative, so
`allow_for_sums` does that for each coefficient. Another 64 u in ε covers the edges, evaluating Q and
the elimination, and keeps its pivots positive. These are the y² that it takes:

| 1 | α | β | γ | α² | α β | α γ | β² | β γ | γ² |
|-|-|-|-|-|-|-|-|-|-|
| W² | 2 A² | 16 A² + B² / 16 | 2 C² | A² | 4 A² + B² | 3 (A² + C²) | B² | 3 (B² + C²) | C² |

**Overflow.** A lane has no floors if its probes' R², B² and C² add up to 1e30 or more.

For two years of ordinary sales, all of this lowers a floor by about a part in a thousand. Where
rounding is a large part of the misses, the floors fall toward 0, and more settings are tried.
