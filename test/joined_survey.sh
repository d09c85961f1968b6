#!/bin/sh
# The rows of test/survey.sh that have pieces, or print that may pass for one, have to do as well when
# the reader joins them. slow/pieces.sh runs all of the rows that way.
set -e
stet build survey/main.stet -o tmp/joined_survey
for word in "end " anywhere "8,192" "wrapped lettering" fine; do
  tmp/joined_survey --join 500 "$word"
done
