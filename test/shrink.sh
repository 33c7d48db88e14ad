#!/bin/sh
# Lowers and raises the cap around a million awake bands, on real threads.
set -e
stet build stress/shrink.stet -o tmp/shrink
tmp/shrink 1000000
