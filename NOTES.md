# Notes

## Rules that must always hold
Here and below, "the last interval" skips empty ones, until the tenth in a row clears every count and place. A key's places and overflow are its group's, and the ungrouped keys have theirs as a group does.

1. A kept event's weight is exactly the rate that was in force when it was judged, and a weight of N means that its identifier was kept at one in N.
2. An identifier that's kept at a sparse rate is kept at every denser one.
3. At each recalculation, whether it's early, on time, after a silence, on going back or on raising the target, a key is thinned no more than one that has had as many events or more, both in this interval and in the last, whichever groups they're in. The order stops at each overflow: events that were sent there count for the overflow as a whole, and never for their own key, even after it leaves.
4. A key that needs no more than an even split of the budget is kept whole, at all times. Its need is its count in the last interval or so far in this one, whichever is more, and in an overflow it's that whole overflow's. The budget is that of the latest recalculation, so a surge lowers it and a higher target sets it afresh.
5. Volume stays near the target: a surge is tightened before its interval ends, overshoot is paid back, a short silence loses no counts, and one bad time doesn't stop intervals from ending. Where disorder can't be told from a clock that has gone back, it keeps too little rather than everything.
6. However many keys arrive, no group holds more than its number of places, and the rest of its keys share one rate. A key is in an overflow only when other keys of its own group hold all of that group's places. No place is ever lent, and a group that matches no key has no effect on the others.
7. The kept events in the report's rows add up to the sampler's.
8. Beyond what its advance does, asking for a target changes no count of events, no place and no overshoot, and makes no rate sparser. A lower target changes no answer until the current interval ends, and that interval is settled under the old one.
9. However much traffic comes, and in whatever order, the sampler goes back only ten intervals or more after the time of the call that last took it back, or by a repeat with its full run. That's 1,000 events for the first repeat and ten times as many for each further one, and nothing lowers it.

## Other rules
- An interval's budget is target² / (target + overshoot). In a surge, all that the interval has kept so far counts as overshoot too, but at a raise it doesn't.
- An even split of the target is among the same overflows as one of the budget, but only this interval's places.
- A surge measures each pace from the last surge or the start of the interval, and projects it to at most 32 times the events that it was measured from.
- A raise drops or lowers the paces of overflows as it does those of keys, and no further than README.md's rule needs. It then fits the keys that `rates()` lists and the overflows, with a share that's never less than it was, nor than an even split of the new budget, even if that plans for more than the budget. It isn't a surge, so the next surge's further eighth and its paces aren't measured from it.
- A run must have all its late events before the call that takes the sampler back, so the event that completes it never does so itself. Going back ends the run and makes that call's time the latest seen, and a `sample` that goes back is judged and counted in the new interval.
- Any event makes its interval not empty, even one that's dropped, late or in an overflow. That goes for every group, so one that sends nothing in an interval in which others do loses its counts and places.
- Keys and identifiers are compared byte for byte, and may be empty. An identifier that's repeated counts as an event each time.
