# bladesketch
Estimates the percentiles of a stream of readings, such as a turbine blade's vibration, without keeping them. A sketch takes 4.3 KB however many readings it has seen, and never allocates. Sketches merge, so blades roll up into turbines and a whole farm.

Add it to a program with `stet add PATH/TO/THIS/FOLDER wind/bladesketch`, and then:

```stet
import wind/bladesketch { Sketch }

fn main() {
  // Give each sketch a seed of its own, so that their errors tend to cancel when they're merged.
  var calm = Sketch.new(1), shaky = Sketch.new(2), turbine = Sketch.new(3)
  for i in 1..=100_000 {
    calm.add(F32(i) / 100_000.0)
    shaky.add(F32(i) / 10_000.0)
  }

  turbine.merge(calm)
  turbine.merge(shaky)
  high = turbine.quantile(0.95) else return  // An empty sketch has no percentiles.
  Console.print("95% of {turbine.count} readings are at most {high.to_fixed(1)}")
}
```

It prints `95% of 200000 readings are at most 9.0`.

| Call | What it does | Rough time |
|-|-|-|
| `Sketch.new(seed)` | Returns an empty sketch. The same seed and calls give the same answers. | |
| `add(reading)` | Records an F32. | 4.5 ns |
| `merge(other)` | Takes in another sketch's readings. | 8 µs |
| `quantile(fraction)` | Returns the reading at a fraction from 0 to 1. At 0 and 1 it's exact. | 500 ns |
| `rank(reading)` | Returns the share of the readings that are at most this one. | 110 ns |
| `count`, `smallest()`, `largest()` | These are exact. The last two scan the newest readings. | |
| `each_stored(visit)` | Visits each stored reading with its weight. | |

An empty sketch answers none. A call fails with `Refused` if it's given a NaN reading, or would take the count past 2^63 - 1. The times are from bench/main.stet, on a server's core with AVX-512. A quantile among many equal readings takes up to 2 µs.

bench/monitor.stet times a whole monitor: twenty million readings over 360 blades, with a roll-up and a report twelve times along the way. One run takes about 0.11 s, or 0.15 s with only AVX2. The answers are the same on every processor.

## How close it is
Up to 1,024 readings, every answer is exact. After that, a sketch's worst rank error over the 99 percentiles is typically 0.35%. In the twenty million readings of test/full_size.stet, no blade, turbine or farm is off by 0.7%. So the 95th percentile is really somewhere from the 94th to the 96th, and the 99.9th can't be told from the largest reading. The error is in rank, so where readings are sparse, the value may be further off.

It's a KLL sketch, whose levels share one array of 1,024 slots. When that's full, the lowest full level is sorted, and a coin toss moves its odd or its even items up a level at double weight. compactors.stet has the details, network.stet does the sorting, and ranks.stet answers the queries.

## The demo
It simulates 360 blades and twenty million readings, in under a fifth of a second, and finds the cracked blades by their 95th percentiles. `--help` lists its options.

    $ stet build demo/main.stet -o tmp/demo && tmp/demo
    20,000,160 readings from 360 blades

    m/s²                       min  median    95th     max
    farm                      0.01    0.74    1.42   13.82
    turbine 35                0.09    0.71    1.52   12.00
      blade 1                 0.09    0.70    1.34    8.20
      blade 2                 0.10    0.67    1.29    7.65
      blade 3, suspect        0.11    0.76    3.34   12.00
    …

## What's proved
- The stored weights add up to the number of readings, through any compaction or merge. That's about how many items each level has, and not about which ones they are.
- `add` and `merge` are refused only for NaN or too large a count, and a refusal changes nothing.
- `add`, `merge`, `rank` and `quantile` never allocate, panic or loop forever. Nor does a new sketch allocate.

## What's only tested
- The smallest and largest readings are kept exactly, through any `add` or `merge`. They're taken from the ends of each sorted level, so these two are `tested claim`s until the sorting is proved.
- The stored readings and every answer are the same, to the bit, as those of the plain sketch in tests/plain.tests, on a turbine's readings, awkward streams and generated mixes of adds and merges.
- Ranks and percentiles are within 1% of a full sort's, for seven shapes of stream, three ways of merging and the full-size farm. That's a matter of chance, and not a guarantee.
- The stored items are readings that really arrived, and `each_stored` visits them all.
- `quantile` agrees with sorting what's stored, and never falls as the fraction rises.
- A compaction sorts its level and keeps the right readings, at every size that a level can have, and when parts of it are in order already.

That a fraction is from 0 to 1 is checked at run time, in the caller, which panics if it isn't. Use `Fraction.of(x)` for a number from outside.
