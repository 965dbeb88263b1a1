# Reviews

## 2027-01-09, at e010b31
I found no wrong answer and no panic. There's one slow case.

### What I tried
All of it went through a built caller, on four cores.
- 8,000 random small maps against a separate model in exact fractions, under each choice and every limit. They had tied, zero, one-way and infinite distances, levels from 5e-324 to 1e303, and up to about 2^52 events. Members, expected events, scores and ranks all agreed.
- 400 tiny maps against the exact probabilities over all possible maps or shuffles, with leasts of 1 to 3. The 262 probabilities were all within 2.8 standard errors.
- Maps with nothing going on, from 40 to 2 x 10^14 events a cell, under each choice. About 5% raised an alarm at 5%.
- Times on 300 places x 104 periods, with one argument changed at a time: the choice, the least, very few events, and all events in one place or period. Most took 2 to 6 s. The worst was 12 s, for 6 events under `:both`.
- Many bad distances at once, 30 times over. The refusal always named the same pair.

### Bug
**1. Listing every cluster of a large map takes minutes.** A caller who wants all of the alarms has to lift `max_clusters` and filter by probability, as README.md's example filters.

```stet
n = 20_000
counts = List.filled_by(n, place => List.filled_by(52, period => (place + period) % 2))
levels = List.filled(n, List.filled(52, 1.0))
limits = Limits { max_places: 1, max_periods: 1 }
var rng = random.new(1)
report = clusterscan.scan(
  counts, levels, (a, b) => F64(a - b).abs(), limits, edit rng, max_clusters: 1_000_000,
)
```

The right answer is the same list, a few seconds later than with the default of 10. README.md says that each cluster "costs another search around the few centers that it overlaps", and here that's one center with 52 windows, whatever `n` is. Instead, each cluster's cost grew with the whole map:

| `n` | Clusters | Time for 10 | Time for all | Extra for each cluster |
|-:|-:|-:|-:|-:|
| 1,000 | 26,000 | 0.5 s | 1.1 s | 22 µs |
| 5,000 | 130,000 | 2.9 s | 14 s | 87 µs |
| 10,000 | 260,000 | 5.6 s | 55 s | 190 µs |
| 20,000 | 520,000 | 14 s | 313 s | 570 µs |

Ordinary data does it too. With Poisson counts of mean 3 on 10,000 scattered places x 100 periods, at most 10 places and 4 periods, and no simulations, 10 clusters took 1.8 s and all 320,480 took 117 s. Small maps and caps of a few thousand aren't affected.

### For the owner to decide
These follow the rules as they're written, but could hurt a user.
1. **Under `:both`, a large outbreak raises false alarms elsewhere,** as README.md warns. With 8 of 60 districts raised for 6 of 24 months, 40% of 200 maps had one at four times the rate, and all of them at eight times. The other choices stayed at 4% or less. Nothing in the report marks them.
2. **Under `:places` or `:both`, missing reports make a place's normal months an alarm.** Take 60 places x 24 months with 10 events in each cell and equal levels, and put zeros in place 0's first 12 months. Its last 12 are listed with an excess of 60 and a probability of 0.001. README.md doesn't warn of this.
3. **Places that share a spot can hide an outbreak,** since ties join together or not at all. Take 11 places at one spot with 16 events each, 89 elsewhere with 10, and equal levels. With `max_places: 11` they have a probability of 0.001. With 10, the best cluster has 1, and nothing says why. Addresses that are located by postcode are like this.
4. **Rounding splits tied distances, so the unit can change the clusters.** Take a 5 x 5 grid numbered by rows, with 25 events at places 7, 11, 12 and 13, 10 elsewhere, equal levels and `max_places: 4`. With coordinates `i * 1.0` and `hypot`, there are four lone places at 0.02. With `i * 0.1`, places 12, 7 and 11 are one cluster at 0.001. README.md's "1, 5, 9, 13" needs exactly equal distances.
5. **The default of 10 clusters drops alarms without a sign.** A map with 20 places at 0.001 lists 10.
6. **Events that come in bunches raise alarms,** as README.md warns. With each event reported twice, 98% of 200 quiet maps had one.
7. **An importer's claim can't be proved with `(a, b) => miles[a][b]`,** as README.md warns, even if it's only that there are at most 10 clusters. That's the `distance` in the example at the top of clusterscan.stet.

## 2027-01-09, a second review, at 91c829c
The code is the same as above. I found no wrong answer and no panic. There are two more slow cases.

### What I tried
I looked at larger maps, arguments that change together, and the caller's side. Times are for four cores.
- 210,000 simulated maps, from 6,000 maps of 300 to 1,200 cells, each scanned again as if it were observed. They covered each choice and limit, zero and very uneven levels, and from about 2 to 9 x 10^15 events. Every simulated score was exactly its map's best.
- 1,200 maps against the package at b879c34, before `min_events`, and on one, three and four cores. The clusters, probabilities and simulated scores were identical.
- The same maps with one change: places renumbered, time reversed, the levels' unit, fewer simulations, wider limits or a higher least. Each answer stayed or moved as it should.
- 400 planted outbreaks on 300 places x 30 periods, 100 under each choice. Each came first, with exactly its places and periods.
- Times on 7,000 random maps, with the choice, the least, the events and the levels all varied together. The 40 slowest all had 15 events or fewer, which led to bug 2.
- An importer that matches on a `Problem`, saves a report as JSON and runs 24 scans at once, with levels of -0.0 and the largest limits. It passed `stet release`, and a report's JSON and summed scores looked the same under JavaScript.

### Bugs
**1. Watching the last week takes minutes if the history is long.** Here a daily watch is given ten years of counts.

```stet
(n, days) = (3000, 3650)
var counts = List.filled_by(n, place => List.filled_by(days, day => (place + day) % 7))
counts[7][days - 1] += 15
levels = List.filled(n, List.filled(days, 1.0))
limits = Limits { max_places: 10, max_periods: 7, ongoing_only: true }
var rng = random.new(1)
report = clusterscan.scan(counts, levels, (a, b) => F64(a - b).abs(), limits, edit rng)
```

The right answer is the same clusters in a few seconds. README.md says that the time grows with places x `max_places` x spans x simulations, and there are 7 spans however many days there are. Instead, it grew with the days:

| Days | Time | Peak memory |
|-:|-:|-:|
| 30 | 1.5 s | 57 MB |
| 365 | 18 s | 640 MB |
| 3,650 | 176 s | 6.3 GB |
| 3,650, with all but the last 7 added into one period | 0.5 s | 190 MB |

The last two rows ask the same question, and gave the same ten clusters and scores. On 1,000 places, every choice grew like this, from about 0.5 s to a minute or more. The memory is what README.md says.

**2. A nearly empty map can take 27 times as long as a busy one.** A caller who scans each of many products will have some with only two or three returns.

```stet
var counts = List.filled(200, List.filled(156, 0))
counts[60][50] = 1
counts[140][100] = 1
limits = Limits { max_places: 100 }
var rng = random.new(1)
report = clusterscan.scan(counts, [], (a, b) => F64(a - b).abs(), limits, edit rng, allow_for: :both)
```

The right answer is the two clusters that it gives, in about the 5 s that this map takes with `(place + period) % 7` events in each cell. README.md says that each choice takes about as long, that the number of events matters little, and that a map with nothing to find can take two or three times as long. It took 131 s. With equal levels, it took 81 s under `:periods`, 34 s under `:nothing` and 5 s under `:places`.

Scattered places did it too (123 s against 7 s), and so did a third event (76 s). It depends on where the events lie, and it needs wide limits: with 10 places and 8 periods, it took 0.1 s.

### For the owner to decide
These follow the rules as they're written, but could hurt a user, and README.md doesn't warn of them. Each has 60 places along a road and equal levels.
1. **Scanning every week raises a false alarm in most years.** With 52 weeks of history, `ongoing_only`, and at most 5 places and 4 weeks, 5% of scans raised one at 5%, as promised. But 87 of 100 quiet years had at least one. A probability allows for one search, and not for repeating it.
2. **`ongoing_only` lists an outbreak that has ended.** Take 10 events in each of 52 weeks, with 40 at place 30 in weeks 40 to 43, and `max_periods: 12`. Under every choice, it's listed as weeks 40 to 51 at 0.001, though the last eight are normal. With no `max_periods`, one that ended 28 weeks ago was listed at 0.001 under `:nothing` and `:periods`.
3. **Under `:nothing` or `:periods`, places that don't report raise alarms at other places.** With a mean of 10 events in each of 24 months and zeros at 3 places, 88% of 200 quiet maps had one. With a mean of 100, one such place did it as often. Levels of zero are the way to say that a place doesn't report.
4. **Under `:nothing` or `:places`, late reports hide a new outbreak.** Take 20 events in each of 24 months, with 40 at three neighbors in the last. `ongoing_only` finds it at 0.001. If only half of the last month's reports are in, everywhere, the best probability is 1, or nothing is listed. `:periods` and `:both` still find it.
5. **A large outbreak hides a smaller one elsewhere,** since it raises what every cell expects. Under `:nothing`, with a mean of 10, five places at 1.5 times their rate for 6 of 24 months were found on 199 of 200 maps. With eight other places at eight times theirs in 6 other months, they were found on 70. README.md only says that later probabilities usually err on the high side.
