# Scripts include this to move into a new program that has added the package. It's deleted when the
# script ends, and $package is the package's own folder.

package=$(pwd)
scratch=$(mktemp -d)
trap 'rm -rf "$scratch"' EXIT

# With its `must` line, adding the package would prove its guards again, which takes minutes on an
# empty cache. `stet prove` checks those, so a copy without that line is added.
mkdir "$scratch/unused"
cp -R core package.stet "$scratch/unused"
grep -v '^must ' unused.stet > "$scratch/unused/unused.stet"

cd "$scratch"
stet new caller tool empty
cd caller
stet add ../unused local/unused
