# Notes

## Open questions about the spec

- **What is one "count change"?** Here it's one rider added to or taken from one count, so turning
  7 into 4 is three changes. The other reading, the number of counts that differ, would rate 70 to 4
  as no worse than 5 to 4.
- **Which repair, when several are equally small?** Lowering counts is always among the smallest, so
  a repair never invents a rider. Of those repairs, it keeps the counts at earlier stops. The bounds
  hold for that one repair, and another could give other bounds.
- **May a rider go all the way round a loop?** The spec says that nobody gets off at the stop where
  they boarded. Here that also holds when a run serves the stop a second time. To allow such a trip,
  give the second visit its own name.

## Rules that must always hold

1. Every trip table has whole riders, and matches the repaired counts exactly.
2. Nobody gets off before boarding, or at the stop where they boarded.
3. My counts are changed as little as possible, and a run that balances isn't changed at all.
4. No trip table has fewer of the riders I asked about than the smallest answer, or more than the
   largest, and each answer is what its own table adds up to.
5. A run is set aside exactly when it needs more repair than I allow. It's then reported, and adds
   nothing to the answers.
6. A mistake in my counts or my question is refused, and never turns into a plausible answer.
