#!/bin/sh
# The limits in bench/add_costs.stet are for a build that a caller would ship. A development
# build takes two or three times as long.
set -eu

mkdir -p tmp
stet build bench/add_costs.stet -o tmp/add_costs
tmp/add_costs
