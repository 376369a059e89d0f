# Upgrading from an earlier version
Every earlier version's saves still restore. A grid then deals what it would have, until its next `add` or `exclude`.

Going back is another matter. Versions that don't know exclusions refuse a deck or grid that has any. A grid whose pieces each leave out over 32 stretches of an axis, and nearly the same ones, saves those once, and versions from before that form refuse it.

## If `stet check` asks you to confirm a change
If your program has recorded a deck or a grid in its saved/ folder, and comes from a version that saved in another form, `stet check` asks you to confirm the new form once. Its comparison can take several minutes. In place of `Survey`, name each type of yours that holds one, and leave out the words for a kind that you don't save:

```sh
core=from_deps/local_unused/core
stet accept src/main.stet src/main.Survey:same \
  $core/deck.Deck:same $core/domain.Domain:same \
  $core/numbering.Numbering=$core/domain.Domain $core/range.Range=$core/domain.SavedRange \
  $core/grid.Grid:same $core/grid_domain.GridDomain:same \
  $core/layout.Layout=$core/grid_domain.GridDomain
```

Coming from a version that has exclusions, a deck needs no words, and a grid just these: `src/main.Survey:same $core/grid.Grid:same $core/grid_domain.GridDomain:same`. Coming from the first version, it may ask for more words, and prints them.
