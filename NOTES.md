# Notes

## Open questions about the spec
None.

## Rules that must always hold
1. Within one round, I am never dealt a value twice, unless I returned it.
2. I am only dealt values of my domain, and never one from a hole.
3. Every available value is equally likely to come next.
4. The remaining count is exact, and the size less the remaining count is how many values I hold.
5. Adding a range gives me only its new values, and doesn't bring back any that were dealt or excluded, however I divide the ranges or blocks among calls.
6. A restored deck or grid is the one that I saved, whichever version saved it. One from an earlier version deals what it would have, until its next add or exclusion.
7. Memory depends on what I've dealt and described, and not on how many values the domain has or an exclusion covers.
8. Leaving out or excluding values of each axis costs me memory by how many I name, and not by their product, or by their number times the rows that I add.
9. Once I've excluded a value, it's never available again, whatever I do next with that deck or its later saves.
10. Excluding changes no other value, and never brings back a dealt one.
11. When a round starts, nothing is dealt, and every available value is equally likely to come first.

## Other rules that a user would notice
- A range can't be empty, since swapped ends would silently let a hole's values be dealt. An empty domain is an empty list of ranges.
- An added range fills an earlier hole that it covers, unless that call names the hole again. A hole isn't an exclusion.
- A hole may reach outside the domain. A hole that's passed to `add` only limits that call, and never removes a value.
- A save includes the generator.
- A deck or grid may be copied, and the copy deals what the original would.
- Only a seed's low 64 bits count, and a larger seed isn't refused.
- Drawn and claimed values are alike: both count as dealt, and either can be put back.
- A grid's number of dimensions is part of its type, and is at least one. An added block may lie anywhere, even outside the first ones.
- A grid that an earlier version saved keeps the pieces that it had, so it doesn't get fewer. After an `add` or an `exclude`, its seed may deal another order than that version would have.
- A long series of adds that cross each other may multiply, and so may exclusions that cross and aren't slices. Excluded slices with unrelated ends count as those, once the grid grows past them, so rule 8 doesn't cover them. It does cover slices that end where the grid did at the time, or cover every Int.
- Excluding never fails and can't be undone. It may reach outside the domain, and no later add brings in or counts what it covers.
- A dealt value that's excluded stays dealt, and counts in the size and toward a grid's limit, until it's put back or a round starts. Then it leaves the domain.
- Each exclusion lists all the dealt values that it covers, in ascending order, even those that an earlier one listed.
- Repeating an exclusion, or a part of one of its ranges or blocks, changes neither the save nor what's dealt next. A grid does store a block that only several earlier ones cover between them.
- A deck or grid that has never excluded is saved as it was before there were exclusions. Earlier versions refuse the save of one that has. They also refuse that of a grid whose pieces each leave out over 32 stretches of an axis, if those are nearly the same and so are saved once.
- Starting a round never fails. It takes back every dealt value, and returns how many. That counts the excluded ones, which leave the domain, so the size falls by their number.
- A new round keeps the added ranges, the holes and the exclusions. Its generator carries on, so its order doesn't depend on the last round's, and with nothing dealt it changes nothing.
- Starting a round takes time by what was dealt, and not by the size of the domain. Earlier rounds take no room in memory or in the save.
