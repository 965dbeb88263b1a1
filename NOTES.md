# Notes

## Rules that must always hold
1. Every simulated map has exactly as many events as I observed. It has exactly my total for each place under Places or Both, and for each period under Periods or Both. Within those totals, its events are scattered in proportion to my expected levels, or under Both as if their periods were shuffled, with every shuffle equally likely.
2. No event is reported twice: two clusters never share a place in the same period. They may share a place at different times, or a time at different places.
3. No cluster is larger than the limits that I set, or has fewer events than the least that I set.
4. Each cluster is judged against the best score of each simulated map, found by the same search under the same limits, including the least number of events. A tie counts against it, and its probability is never zero.
5. Nothing stronger is missed: each cluster is the strongest one that overlaps none of those before it, and its numbers are those of its members. A neighborhood and span with too few events is no cluster, so it takes no room in the list and hides nothing that overlaps it.
6. Where nothing is going on but the differences that I allowed for, however large, a probability of 5% or less comes up no more than 5% of the time.
7. The same data and random numbers give the same report, on any number of cores. That includes the last digit of every simulated score, which may not be traded for speed.
8. What my choice holds fixed is never listed, not even through rounding: places over all of the periods, under Places or Both, and all of the places together, under Periods or Both.
9. Periods that no cluster can reach are simulated as one period, so rule 1's totals and a seed's simulated scores are those of that shorter map. However long the history, each best score, and so each cluster, still has the chance that it would on the whole map, under every choice and limit.

## Other rules
- A simulated map on which nothing has both enough events and an excess has a best score of 0.
- A place or period with no events expects none where it's allowed for. It isn't refused, even if all its levels are zero, and can still be part of a cluster.
- Apart from rule 8, a cluster that only rounding makes is listed, with a probability of 1. Counts of 1, 2 and 3 against levels of 0.1, 0.2 and 0.3 give one with an excess of 10^-16.
- Among equal scores, the cluster with fewer places wins, then the one with fewer periods, then the lower-numbered center, and then the earlier span. Rounding can tell scores apart that would be equal on paper, and the higher one then wins.
- Places that are equally far from a center are listed in numerical order.
- A place's distance to itself is never asked for.
- A map with no events, or whose levels equal its counts, gives a report with no clusters.
- With `simulations: 0`, clusters are still found, and every probability is 1.
- Every level is rounded up, to steps of less than 10^-18 of the total that it's a part of.
- A `max_places`, `min_periods`, `max_periods` or `min_events` below 1, or a negative `simulations` or `max_clusters`, is the caller's bug. Its type rules it out, so it's a compile error or a panic, and not a `Problem`.
