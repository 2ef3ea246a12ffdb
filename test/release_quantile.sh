#!/bin/sh
# Checks that a monitor that only asks for a quantile can be released.
set -eu
. tests/monitors.sh

expect_answers farm/bladesketch empty median
