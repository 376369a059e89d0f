#!/bin/sh
# A development build of this takes nearly a minute, so it's optimized. It has no limits on time.
set -eu

mkdir -p tmp
stet build bench/scale.stet -o tmp/scale
tmp/scale
