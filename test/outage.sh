#!/bin/sh
# Floods a device that can't be loaded, with a limit on stalled mail and without, on real threads.
# Each run then closes twice, around a device that can't be saved.
set -e
stet build stress/outage.stet -o tmp/outage
tmp/outage 70000 1000000 1000
tmp/outage 70000 1000
