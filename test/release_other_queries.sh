#!/bin/sh
# Checks that a monitor that asks for everything but a quantile can be released.
set -eu
. script_helpers/monitors.sh

expect_answers wind/bladesketch empty count smallest largest rank weights
