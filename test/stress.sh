#!/bin/sh
# Runs bands on real threads while reminders fire, sizes change, and loads and saves fail.
set -e
stet build stress/main.stet -o tmp/stress
tmp/stress 50000
