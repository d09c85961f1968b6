#!/bin/sh
# Joining pieces misreads too few cartons for test/ to notice. Run this from the project's top.
set -e
stet build survey/main.stet -o tmp/pieces_survey
tmp/pieces_survey --join 500
tmp/pieces_survey 20000 turned
tmp/pieces_survey 20000 "blurred pieces"
tmp/pieces_survey 20000 swapped
tmp/pieces_survey --join 20000 "end "
tmp/pieces_survey --join 20000 anywhere
