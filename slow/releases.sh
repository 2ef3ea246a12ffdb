#!/bin/sh
# Checks that a monitor can be released whether it uses one of the package's calls or all of them.
# Each mix of calls has its own search for the package's proofs. This takes about twenty
# minutes. Run it from the package's folder.
set -eu
. script_helpers/monitors.sh
. script_helpers/readme.sh

read_example roll_up
expect_release wind/bladesketch "$example" "$answer"
expect_release farm/bladesketch "$example" "$answer"

# README.md offers this claim in place of `must not panic`.
safe_example=$(printf '%s\n' "$example" | sed 's/^fn main() {$/&\n  claim never panics\n/')
expect_release wind/bladesketch "$safe_example" "$answer"

read_example saving
expect_release wind/bladesketch "$example" "$answer"

read_example hourly
expect_release wind/bladesketch "$example" "$answer"

# One program only saves, and the next two only load what it wrote.
controller='import wind/bladesketch { Sketch }

fn main() {
  var message = List<u8>()
  for b in 1..=3 {
    var blade = Sketch.new(b)
    for i in 1..=10_000 { blade.add(F32(b * i)) }
    start = message.size
    message.grow_by(blade.saved_size(), 0)
    _ = blade.save(edit message[start..])
  }

  message.grow_by(7, 0)
  Stdout.write(message)
}'

(
  prove_monitor wind/bladesketch "$controller"
  stet release
  out/main > "$folder/message"
)

expect_release farm/bladesketch 'import io
import wind/bladesketch { Sketch }

fn main() {
  message = io.read_stdin()
  var turbine = Sketch.new(4), at = 0
  loop {
    (blade, used) = Sketch.load(message[at..]) catch reason {
      Console.print("{reason}")
      break
    }

    turbine.merge(blade)
    at += used
  }

  for fraction in [0.0, 0.95, 1.0] {
    found = turbine.quantile(fraction) else return
    Console.print("{found} of {turbine.count}")
  }
}' "the bytes aren't a saved sketch, which begins with BVQS
1 of 30000
25482 of 30000
30000 of 30000" "$folder/message"

# This one makes no sketch of its own, and proves that no bytes make it panic.
expect_release wind/bladesketch 'import io
import wind/bladesketch { Sketch }

fn median_in(bytes: [u8]) -> F32? {
  claim never panics

  Sketch.load(bytes).0.quantile(0.5)
}

fn main() {
  median = median_in(io.read_stdin()) else return
  Console.print("{4900.0 < median < 5100.0}")
}' true "$folder/message"

# One monitor only adds a reading many times. The next makes every call, and never panics.
expect_release farm/bladesketch 'import farm/bladesketch { Sketch }

fn main() {
  var sketch = Sketch.new(1)
  sketch.add_repeated(2.5, Int.max_value())
  Console.print("{sketch.count}")
}' 9223372036854775807

expect_release wind/bladesketch 'import wind/bladesketch { Sketch, max_saved_size }

fn main() {
  claim never panics

  var blade = Sketch.new(1), turbine = Sketch.new(2)
  blade.add_repeated(1.0, 90_000_000_000)
  blade.add_repeated(2.0, 9_999_999_999)
  blade.add(3.0)
  var bytes = [u8(0); max_saved_size]
  _ = blade.save(edit bytes)
  turbine.merge(Sketch.load(bytes).0)

  var heaviest = 0
  turbine.each_stored((_, weight) => { heaviest = max(heaviest, weight) })
  for answer in [turbine.smallest(), turbine.quantile(0.95), turbine.largest()] {
    Console.print("{answer else 0.0}")
  }

  Console.print("{turbine.count} {(turbine.rank(1.0) else 0.0).to_fixed(1)} {heaviest > 1}")
}' "1
2
3
100000000000 0.9 true"

for questions in median count "smallest largest" rank weights; do
  expect_answers wind/bladesketch added $questions
done

expect_answers wind/bladesketch empty median
expect_answers wind/bladesketch merged count
expect_answers wind/bladesketch merged count smallest largest 95th rank weights
echo "Every monitor was released, and gave the right answers."
