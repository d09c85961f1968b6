#!/bin/sh
# These faults misread too few cartons for test/survey.sh to notice. Run this from the project's top.
set -e
stet build survey/main.stet -o tmp/survey
tmp/survey 20000 "end "
tmp/survey 20000 anywhere
tmp/survey 20000 wrinkle
tmp/survey 20000 dashes
tmp/survey 20000 "without guards"
tmp/survey 20000 "two labels"
tmp/survey 20000 scratches
tmp/survey 20000 "3 moving glares"
tmp/survey 20000 stray
tmp/survey 20000 speck
tmp/survey 20000 650
