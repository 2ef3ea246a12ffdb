#!/bin/sh
# Checks that a program that saves and loads, and makes no other call, can be released.
set -eu
. script_helpers/monitors.sh

expect_release wind/bladesketch 'import wind/bladesketch { Sketch, max_saved_size }

fn main() {
  var bytes = [u8(0); max_saved_size]
  size = Sketch.new(1).save(edit bytes)
  (sketch, used) = Sketch.load(bytes)
  Console.print("{size} {used} {sketch.count}")
}' "183 183 0"
