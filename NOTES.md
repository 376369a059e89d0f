# Notes

## Open questions about the spec
- **May a grid's memory grow faster than its number of holes?** Here it does when holes cross. Leaving out 100 planes on each of three axes makes a million pieces, which take about 400 MB, and one on each of 20 axes does the same in over 2 GB. Keeping the excluded values of each axis separately would make those cases small, but it needs a new saved form, and wouldn't help other holes that cross.
- **Does an added range fill a hole that it covers?** Here it does. A hole is not part of the domain, so its values count as new. To keep them out, name the hole again in that call.
- **Can a hole be cut after dealing has begun?** Not here. The spec puts holes in the domain's description, and has no such change among the later ones. A single value can be claimed instead.
- **Does "the whole state" include the random generator?** Here it does, so a restored deck deals just what the saved one would have.
- **Should a copy of a deck be allowed?** Here it is, and both then deal the same values. A `unique` type would refuse copies, though a save could still be restored twice.
- **Should a seed of over 64 bits be refused?** Here its high bits are ignored, so seeds that differ only in those deal alike.

## Rules that must always hold
1. I am never dealt a value twice, unless I returned it.
2. I am only dealt values of my domain, and never one from a hole.
3. Every available value is equally likely to come next.
4. The remaining count is exact.
5. Adding a range gives me only its new values, and doesn't bring back any that were dealt.
6. A restored deck is the one that I saved.
7. Memory depends on what I've dealt and described, and not on how many values the domain has.

## Other rules that a user would notice
- A range can't be empty, since swapped ends would silently let a hole's values be dealt. An empty domain is an empty list of ranges.
- A hole may reach outside the domain. A hole that's passed to `add` only limits that call, and never removes a value.
- Drawn and claimed values are alike: both count as dealt, and either can be put back.
- A grid's number of dimensions is part of its type, and is at least one. An added block may lie anywhere, even outside the first ones.
