#!/bin/sh
# Checks that a monitor can be released whether it uses one of the package's calls or all of them.
# Each mix of calls has its own search for the package's proofs. This takes about a quarter of an
# hour. Run it from the package's folder.
set -eu
. tests/monitors.sh

for name in wind/bladesketch farm/bladesketch; do
  expect_release $name "$readme_example" "95% of 200000 readings are at most 9.0"
done

# README.md offers this claim in place of `must not panic`.
safe_example=$(printf '%s\n' "$readme_example" | sed 's/^fn main() {$/&\n  claim never panics\n/')
expect_release wind/bladesketch "$safe_example" "95% of 200000 readings are at most 9.0"

for questions in median count "smallest largest" rank weights; do
  expect_answers wind/bladesketch added $questions
done

expect_answers wind/bladesketch empty median
expect_answers wind/bladesketch merged count
expect_answers wind/bladesketch merged count smallest largest 95th rank weights
echo "Every monitor was released, and gave the right answers."
