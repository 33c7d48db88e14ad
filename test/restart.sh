#!/bin/sh
# Flushes a fleet on real threads, crashes it, and restores its reminders while mail flows.
set -e
stet build stress/restart.stet -o tmp/restart
tmp/restart 500000
