#!/bin/sh
# Checks that a monitor that only asks for a quantile can be released.
set -eu
. script_helpers/monitors.sh

expect_answers farm/bladesketch empty median
