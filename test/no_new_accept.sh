#!/bin/sh
# A caller that saves a deck or a grid has a checksum of this package's saving code in its saved/
# folder, and has to run `stet accept` again if that changes. Even a rename changes it. This makes
# such a caller, and checks that its checksum is the one that the last version gave.
# core/saves/README.md says what may change.
set -eu

expected=45c0d0564a03cd513f8675981f87400e

. test/shared/new_caller.sh
cat > src/main.stet <<'END'
import bytes { Bytes }
import local/unused { Deck, Grid }

data Survey is Bytes { rows: Deck, plots: Grid<2>, cubes: List<Grid<3>> }

fn main() {
  saved = bytes.encode(Survey { rows: Deck(1, []), plots: Grid<2>(1, []), cubes: [] })
  Console.print("{bytes.try_decode<Survey>(saved) is not none}")
}
END

stet accept
found=$(awk '$1 == "sum" { print $3 }' saved/*.saved)
if [ "$found" != "$expected" ]; then
  echo "The code that saves or restores has changed: its checksum is $found." >&2
  echo "Every caller that saves a deck or a grid would have to run stet accept again." >&2
  exit 1
fi
