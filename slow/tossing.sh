#!/bin/sh
# Sails the voyages of a viewer who loves to toss, in about 35 minutes on four cores.
set -e
cd "$(dirname "$0")/.."
stet build slow/hour.stet

tmp/hour --seed 7 --tap-every 7s --sail-for 10m
tmp/hour --seed 7 --tap-every 500ms --tap-for 5m --sail-for 10m
tmp/hour --seed 12 --tap-every 7s
