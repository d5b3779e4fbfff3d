#!/bin/sh
# Runs the fast-typing test on a move that's too large for the gate.
set -e
cd "$(dirname "$0")/.."
stet build
MACHINES=300 SITE=site/tmp/site node test/fast-typing.mjs
