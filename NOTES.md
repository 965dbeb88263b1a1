# Notes

## Open questions about the spec
May a simulated score change in its last digit, for speed? A nearly empty map with many positive levels under 10^-12 of the total is still far slower than a busy one. Rounding decides among its windows, so skipping them could change a score by that much. I kept the scores exact, since a seed's report has to stay as it is.

## Rules that must always hold
1. Every simulated map has exactly as many events as I observed. It has exactly my total for each place under Places or Both, and for each period under Periods or Both. Within those totals, its events are scattered in proportion to my expected levels, or under Both as if their periods were shuffled, with every shuffle equally likely. Periods that no cluster can reach count as one: a simulated map needn't say where or when their events fall, so long as it keeps those totals and each best score has the chance that it would on a whole map.
2. No event is reported twice: two clusters never share a place in the same period.
3. No cluster is larger than the limits that I set, or has fewer events than the least that I set.
4. Each cluster is judged against the best score of each simulated map, found by the same search under the same limits, including the least number of events. A tie counts against it, and its probability is never zero.
5. Nothing stronger is missed: each cluster is the strongest one that overlaps none of those before it, and its numbers are those of its members. A neighborhood and span with too few events is no cluster, so it takes no room in the list and hides nothing that overlaps it.
6. Where nothing is going on but the differences that I allowed for, however large, a probability of 5% or less comes up no more than 5% of the time.
7. The same data and random numbers give the same report, on any number of cores.
8. What my choice holds fixed is never listed, not even through rounding: places over all of the periods, under Places or Both, and all of the places together, under Periods or Both.
9. However long the history, a cluster's chance of arising by luck is that of the whole map, under every choice and limit.

## Other rules
- Clusters "share no place and period" if they share no pair of a place and a period. So one place can be in two clusters at different times, and two clusters can run at the same time in different places.
- "The size limit" is a number of places, which the caller has to choose. The caller can also limit a cluster's radius and its number of periods, and set the least number of events in it.
- A simulated map on which nothing has both enough events and an excess has a best score of 0.
- "Expected levels" are relative. They're scaled to the observed total of the map, or of each place under Places, or of each period under Periods, and a cluster's excess is measured against the scaled levels. A rise that's the same everywhere and at all times is no cluster.
- "Random numbers" are given as a generator, since the caller can't know how many will be needed.
- A place or period with no events expects none where it's allowed for. It isn't refused, even if all its levels are zero, and can still be part of a cluster.
- Apart from rule 8, a cluster that only rounding makes is listed, with a probability of 1. Counts of 1, 2 and 3 against levels of 0.1, 0.2 and 0.3 give one with an excess of 10^-16.
- Among equal scores, the cluster with fewer places wins, then the one with fewer periods, then the lower-numbered center, and then the earlier span. Rounding can tell scores apart that would be equal on paper, and the higher one then wins.
- Places that are equally far from a center are listed in numerical order.
- A scan simulates the periods that no cluster can reach as one. So where there are two or more of them, a seed's simulated scores are those of that shorter map.
- A place's distance to itself is never asked for.
- A center is a neighborhood by itself, even if other places are at distance zero from it.
- A map with no events, or whose levels equal its counts, gives a report with no clusters.
- With `simulations: 0`, clusters are still found, and every probability is 1.
- A scan takes one number from the generator, and a refused scan takes none.
- Expected levels are rounded up to steps of less than 10^-18 of their total, which is their place's under Places and their period's under Periods. So a positive level never counts as zero and is never refused, and 10^-20 and 10^-300 of the total get the same `expected` and score.
- A `max_places`, `min_periods`, `max_periods` or `min_events` below 1, or a negative `simulations` or `max_clusters`, is the caller's bug. Its type rules it out, so it's a compile error or a panic, and not a `Problem`.
- Giving levels under Both is the caller's bug too, since they'd be ignored. A `require` rules it out.
