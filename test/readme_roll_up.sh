#!/bin/sh
# Checks that README.md's roll-up example prints what it says, in a user's project.
set -eu
. script_helpers/monitors.sh
. script_helpers/readme.sh

read_example roll_up
write_monitor wind/bladesketch "$example"
expect_printed "$(stet run src/main.stet)" "$answer"
