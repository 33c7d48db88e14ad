#!/bin/sh
# Runs two million bands on real threads. The benchmark fails if a packet is lost or out of order,
# a stored state is wrong, a reminder is missing or the cap is passed.
set -e
stet build bench/main.stet -o tmp/fleet
tmp/fleet 2000000
tmp/fleet 200000 4 4
