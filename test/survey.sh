#!/bin/sh
# The survey is too slow unless it's optimized, so this builds it as a user's program would be built.
set -e
stet build survey/main.stet -o tmp/survey
tmp/survey 500
