#!/bin/sh
# Checks that a monitor that asks for everything but a quantile can be released.
set -eu
. test/support/monitors.sh

expect_answers wind/bladesketch empty count smallest largest rank weights
