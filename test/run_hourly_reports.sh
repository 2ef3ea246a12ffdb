#!/bin/sh
# Checks that README.md's example of hourly reports prints what it says, in a user's project.
# Its proofs and its release take longer, so slow/releases.sh does those.
set -eu
. tests/monitors.sh

test -n "$readme_hourly_example" || { echo "README.md has no example of hourly reports." >&2; exit 1; }
write_monitor wind/bladesketch "$readme_hourly_example"
test "$(stet run src/main.stet)" = "24000 readings have a median of 1, and 95% are at most 3"
