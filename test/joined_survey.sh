#!/bin/sh
# The rows of test/survey.sh have to do as well when the reader joins pieces.
set -e
stet build survey/main.stet -o tmp/joined_survey
tmp/joined_survey --join 200
