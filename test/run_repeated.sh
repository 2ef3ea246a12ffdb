#!/bin/sh
# Checks that a monitor can add a reading the largest number of times, and that a negative number
# panics in the monitor. Its release takes longer, so slow/releases.sh does that.
set -eu
. script_helpers/monitors.sh

write_monitor wind/bladesketch 'import io
import wind/bladesketch { Sketch }

fn main() {
  times = io.read_stdin().trim().to_int() else panic("the input is a number")
  var sketch = Sketch.new(1)
  sketch.add_repeated(2.5, times)
  Console.print("{sketch.count}")
}'

stet build src/main.stet -o monitor
test "$(echo 9223372036854775807 | ./monitor)" = 9223372036854775807

if echo -1 | ./monitor 2> panic.txt; then exit 1; fi
grep 'stopped: Where at src/main.stet:7' panic.txt
