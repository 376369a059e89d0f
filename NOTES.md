# Notes

## Open questions about the spec
- **Must a long series of adds that cross each other stay cheap too?** Here it doesn't always. Each add keeps the gaps that it has to go around, so filling 2,000 rows and 2,000 columns one at a time, in mixed order, takes memory by their product. So do adds that cover the same cells, each with different slices on many axes. README.md has the figures.

## Rules that must always hold
1. I am never dealt a value twice, unless I returned it.
2. I am only dealt values of my domain, and never one from a hole.
3. Every available value is equally likely to come next.
4. The remaining count is exact.
5. Adding a range gives me only its new values, and doesn't bring back any that were dealt.
6. A restored deck or grid is the one that I saved, whichever version saved it.
7. Memory depends on what I've dealt and described, and not on how many values the domain has.
8. Leaving out values of each axis costs me memory by how many I leave out, and not by their product.

## Other rules that a user would notice
- A range can't be empty, since swapped ends would silently let a hole's values be dealt. An empty domain is an empty list of ranges.
- An added range fills an earlier hole that it covers, unless that call names the hole again.
- A hole may reach outside the domain. A hole that's passed to `add` only limits that call, and never removes a value.
- A save includes the generator.
- A deck or grid may be copied, and the copy deals what the original would.
- Only a seed's low 64 bits count, and a larger seed isn't refused.
- Drawn and claimed values are alike: both count as dealt, and either can be put back.
- A grid's number of dimensions is part of its type, and is at least one. An added block may lie anywhere, even outside the first ones.
- A grid that an earlier version saved deals what it would have dealt there, until its next `add`. It keeps the pieces that it had, so it doesn't get smaller.
