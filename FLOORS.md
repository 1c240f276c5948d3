# Why a floor is never too high
A *floor* is a number that a setting's squared error can't be below. If it's above the error of the
best setting so far, there's no need to try that setting. This page is the argument that the floors
hold for the plain version's own F32 arithmetic. It's written by hand, and isn't machine-checked.

## The idea
Take one product, and settings with gains α, β and γ for the level, the trend and the season. Give
each scored day any weight w. Going back from the last day, let a, b and c be how much the level, the
trend and that weekday's season, as they stand after the day, count in the weighted forecasts of the
later days. They start at 0, and each scored day does this:

    a' = a + w        b' = b + a'        c' = c + w

A weekday that starts late takes its c from a. None of that depends on the gains. Now add up the
weighted sales, less what the starting seasons account for, and call that r. Each day's sales are its
forecast plus its miss, and the forecasts are made of earlier misses, so for *any* gains

    r = Σ miss · v,    where v = w + α a + β b + γ c.

By the Cauchy-Schwarz inequality, Σ miss² ≥ r² / Σ v². That's a floor, and Σ v² is just a quadratic
in the gains.

A *probe* picks the weights that make v equal to its own misses. Then r is its squared error, and the
floor is exact at its gains. Any blend of the probes' weights gives a floor too, and the best is

    Σ miss² ≥ rᵀ Q⁻¹ r,    where Q[i, j] = Σ vᵢ vⱼ for probes i and j.

## The sums
Write G(x) for the matrix Σ xᵢ xⱼ, and S(x, y) for Σ (xᵢ yⱼ + yᵢ xⱼ). Q has a term for each G and S of
w, a, b and c. Six sums over the days give all ten, because some telescope. These are their edges:

| Edge | What it is |
|-|-|
| Ea, Eab | G(a) and S(a, b) at the start of the history, plus what they lost at late starts |
| Eb | G(b) at the start of the history |
| Ec | G(c) at the start of the history, over the seven weekdays |

    S(w, a) = Ea - G(w)                  S(a, b) = Eb + G(a) + Ea - Eab
    S(w, b) = Eab - 2 (G(a) + Ea)        S(a, c) = G(a + c) - G(a) - G(c)
    S(w, c) = Ec - G(w)                  S(b, c) = G(b + c) - G(b) - G(c)
