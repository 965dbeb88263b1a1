# Reviews

## 2027-01-09, at e010b31
I found no wrong answer and no panic. There's one slow case.

### What I tried
All of it went through a built caller, on four cores.
- 8,000 random small maps against a separate model in exact fractions, under each choice and every limit. They had tied, zero, one-way and infinite distances, levels from 5e-324 to 1e303, and up to about 2^52 events. Members, expected events, scores and ranks all agreed.
- 400 tiny maps against the exact probabilities over all possible maps or shuffles, with leasts of 1 to 3. The 262 probabilities were all within 2.8 standard errors.
- Maps with nothing going on, from 40 to 2 x 10^14 events a cell, under each choice. About 5% raised an alarm at 5%.
- Times on 300 places x 104 periods, with one argument changed at a time: the choice, the least, very few events, and all events in one place or period. Most took 2 to 6 s. The worst was 12 s, for 6 events under `:both`.
- Many bad distances at once, 30 times over. The refusal always named the same pair.

### Bug
**1. Listing every cluster of a large map takes minutes.** A caller who wants all of the alarms has to lift `max_clusters` and filter by probability, as README.md's example filters.

```stet
n = 20_000
counts = List.filled_by(n, place => List.filled_by(52, period => (place + period) % 2))
levels = List.filled(n, List.filled(52, 1.0))
limits = Limits { max_places: 1, max_periods: 1 }
var rng = random.new(1)
report = clusterscan.scan(
  counts, levels, (a, b) => F64(a - b).abs(), limits, edit rng, max_clusters: 1_000_000,
)
```

The right answer is the same list, a few seconds later than with the default of 10. README.md says that each cluster "costs another search around the few centers that it overlaps", and here that's one center with 52 windows, whatever `n` is. Instead, each cluster's cost grew with the whole map:

| `n` | Clusters | Time for 10 | Time for all | Extra for each cluster |
|-:|-:|-:|-:|-:|
| 1,000 | 26,000 | 0.5 s | 1.1 s | 22 µs |
| 5,000 | 130,000 | 2.9 s | 14 s | 87 µs |
| 10,000 | 260,000 | 5.6 s | 55 s | 190 µs |
| 20,000 | 520,000 | 14 s | 313 s | 570 µs |

Ordinary data does it too. With Poisson counts of mean 3 on 10,000 scattered places x 100 periods, at most 10 places and 4 periods, and no simulations, 10 clusters took 1.8 s and all 320,480 took 117 s. Small maps and caps of a few thousand aren't affected.

### For the owner to decide
These follow the rules as they're written, but could hurt a user.
1. **Under `:both`, a large outbreak raises false alarms elsewhere,** as README.md warns. With 8 of 60 districts raised for 6 of 24 months, 40% of 200 maps had one at four times the rate, and all of them at eight times. The other choices stayed at 4% or less. Nothing in the report marks them.
2. **Under `:places` or `:both`, missing reports make a place's normal months an alarm.** Take 60 places x 24 months with 10 events in each cell and equal levels, and put zeros in place 0's first 12 months. Its last 12 are listed with an excess of 60 and a probability of 0.001. README.md doesn't warn of this.
3. **Places that share a spot can hide an outbreak,** since ties join together or not at all. Take 11 places at one spot with 16 events each, 89 elsewhere with 10, and equal levels. With `max_places: 11` they have a probability of 0.001. With 10, the best cluster has 1, and nothing says why. Addresses that are located by postcode are like this.
4. **Rounding splits tied distances, so the unit can change the clusters.** Take a 5 x 5 grid numbered by rows, with 25 events at places 7, 11, 12 and 13, 10 elsewhere, equal levels and `max_places: 4`. With coordinates `i * 1.0` and `hypot`, there are four lone places at 0.02. With `i * 0.1`, places 12, 7 and 11 are one cluster at 0.001. README.md's "1, 5, 9, 13" needs exactly equal distances.
5. **The default of 10 clusters drops alarms without a sign.** A map with 20 places at 0.001 lists 10.
6. **Events that come in bunches raise alarms,** as README.md warns. With each event reported twice, 98% of 200 quiet maps had one.
7. **An importer's claim can't be proved with `(a, b) => miles[a][b]`,** as README.md warns, even if it's only that there are at most 10 clusters. That's the `distance` in the example at the top of clusterscan.stet.
