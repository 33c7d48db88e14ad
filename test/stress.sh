#!/bin/sh
# Runs bands on real threads while reminders fire, sizes change, and loads and saves fail.
# The second run also keeps changing the cap.
set -e
stet build stress/main.stet -o tmp/stress
tmp/stress 50000
tmp/stress 50000 10000
