#!/bin/sh
# Checks that README.md's saving example prints what it says, in a user's project. Its proofs and
# its release take longer, so slow/releases.sh does those.
set -eu
. script_helpers/monitors.sh
. script_helpers/readme.sh

read_example saving
write_monitor wind/bladesketch "$example"
expect_printed "$(stet run src/main.stet)" "$answer"
