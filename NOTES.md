# Notes

## Open questions about the spec
- **Does "a rarer key is never thinned more" cover excess keys?** It can't while they share one rate and memory is bounded. Here they count together as one key, so a rare key in a busy overflow is thinned with the rest.
- **What if the rare keys alone exceed the target?** Here the target wins, and they're thinned too.
- **Is a shortfall made up later, as an overshoot is?** Here it isn't, so that a quiet night can't pay for a flood in the morning.

## Rules that must always hold
1. A kept event's weight is exactly the rate that was in force when it was judged.
2. An identifier that's kept at a sparse rate is kept at every denser one.
3. A rarer key is never thinned more than a commoner one.
4. A key that needs no more than an even split of the budget is kept whole.
5. Volume stays near the target: a surge is tightened before its interval ends, and overshoot is paid back.
6. However many keys arrive, only a set number are tracked, and the rest share one rate.
