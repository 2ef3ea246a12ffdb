#!/bin/sh
# Checks that README.md's hourly example prints what it says, in a user's project, and that its
# monitor survives any link. Its release takes longer, so slow/releases.sh does that.
set -eu
. script_helpers/monitors.sh
. script_helpers/readme.sh

read_example hourly
write_monitor wind/bladesketch "$example"
expect_printed "$(stet run src/main.stet)" "$answer"

cp "$package/script_helpers/hourly.tests.in" src/main.tests
stet test
