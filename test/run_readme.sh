#!/bin/sh
# Checks that README.md's example of saving and loading prints what it says, in a user's project.
# Its proofs and its release take longer, so slow/releases.sh does those.
set -eu
. tests/monitors.sh

write_monitor wind/bladesketch "$readme_saving_example"
test "$(stet run src/main.stet)" = "95% of 30000 readings are at most 25482"
