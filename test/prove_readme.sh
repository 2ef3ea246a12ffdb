#!/bin/sh
# Checks that README.md's example passes the proofs that its release needs, in a user's project.
# Building that release takes longer still, so slow/releases.sh does that.
set -eu
. tests/monitors.sh

prove_monitor wind/bladesketch "$readme_example"
