#!/bin/sh
# Checks that a monitor that only asks for a quantile can be released.
set -eu
. test/support/monitors.sh

expect_answers farm/bladesketch empty median
