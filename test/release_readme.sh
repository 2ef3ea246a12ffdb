#!/bin/sh
# Checks that README.md's example can be released, just as it's written there.
set -eu
. tests/monitors.sh

expect_readme wind/bladesketch
