# Notes

## Open questions about the spec
- Is it worth one more `stet accept` in every caller to tidy the code that a restore reaches? Any edit there asks for one, even a rename, so I took the answer to be no. core/saves/README.md lists what's waiting.

## Rules that must always hold
1. Within one round, I am never dealt a value twice, unless I returned it. When a round starts, nothing is dealt.
2. I am only dealt values of my domain, and never one from a hole.
3. Every available value is equally likely to come next, whatever was dealt before, in this round or an earlier one.
4. The remaining count is exact, and the size less the remaining count is how many values I hold.
5. Adding a range gives me only its new values, and doesn't bring back any that were dealt or excluded, however I divide the ranges or blocks among calls.
6. Once I've excluded a value, it's never available again, whatever I do next with that deck or its later saves. Excluding changes no other value, and never brings back a dealt one.
7. A restored deck or grid is the one that I saved, whichever version saved it. One from an earlier version keeps the pieces that it had, and deals what it would have until its next add or exclusion. A version that's too old to understand a save refuses it.
8. Memory depends on what I've dealt in this round and on what I've described, and not on how many values the domain has or an exclusion covers.
9. Leaving out or excluding values of each axis costs me memory by how many I name, and not by their product, or by their number times the rows that I add. That doesn't cover the holes, blocks and exclusions that README.md says may multiply.

## Other rules that a user would notice
- A range can't be empty, since swapped ends would silently let a hole's values be dealt. An empty domain is an empty list of ranges.
- A hole may reach outside the domain. A hole that's passed to `add` only limits that call, and never removes a value.
- A seed of over 64 bits isn't refused.
- A grid's added block may lie anywhere, even outside the first ones.
- An exclusion lists a dealt value even if an earlier exclusion listed it.
- Repeating an exclusion, or a part of one of its ranges or blocks, changes neither the save nor what's dealt next. A grid does store a block that only several earlier ones cover between them.
- Starting a round takes time by what was dealt, and not by the size of the domain. With nothing dealt, it changes nothing.
