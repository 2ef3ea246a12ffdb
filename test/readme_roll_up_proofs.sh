#!/bin/sh
# Checks that README.md's roll-up example passes the proofs that its release needs, in a user's
# project. Building that release takes longer still, so slow/releases.sh does that.
set -eu
. script_helpers/monitors.sh
. script_helpers/readme.sh

read_example roll_up
prove_monitor wind/bladesketch "$example"
