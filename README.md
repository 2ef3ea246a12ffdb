# bladesketch
This Stet package estimates the percentiles of a stream of readings, such as a turbine blade's vibration, without keeping them all. You add each reading to a *sketch*, which stores a weighted sample of them. A sketch takes 4.3 KB however many readings it has seen, and never allocates.

Sketches merge, so blades roll up into turbines and a whole farm. They can also be saved as bytes, and loaded on another machine. The count and the smallest and largest readings are exact. A percentile's rank is almost always right to within 1% of the count, so a sketch suits the median or the 95th, and not the 99.9th.

## Getting started
Make a program, and add this package to it:

    $ stet new monitor tool empty
    $ cd monitor
    $ stet add PATH/TO/THIS/FOLDER wind/bladesketch

Put this in src/main.stet, and run it with `stet run src/main.stet`. It sketches two blades, and rolls them up into a turbine.

<!-- example roll_up: test/readme_roll_up.sh runs this, and expects the text block after it. -->
```stet
import wind/bladesketch { Sketch }

fn main() {
  // Give each sketch a seed of its own, so that their errors tend to cancel when they're merged.
  var calm = Sketch.new(1), shaky = Sketch.new(2), turbine = Sketch.new(3)
  for i in 1..=100_000 {
    calm.add(F32(i) / 100_000.0)
    shaky.add(F32(i) / 10_000.0)
  }

  turbine.merge(calm)
  turbine.merge(shaky)
  high = turbine.quantile(0.95) else return  // An empty sketch has no percentiles.
  Console.print("95% of {turbine.count} readings are at most {high.to_fixed(1)}")
}
```

It prints:

```text
95% of 200000 readings are at most 9.0
```

## The calls
| Call | What it does |
|-|-|
| `Sketch.new(seed)` | Returns an empty sketch. Any whole number is a seed, and the same seed and calls give the same answers. |
| `add(reading)` | Records a reading, which is an F32. |
| `add_repeated(reading, times)` | Records a reading from 0 to 2^63 - 1 times, as from a histogram or a parked blade. |
| `merge(other)` | Takes in another sketch's readings. |
| `quantile(fraction)` | Returns the reading at a fraction from 0 to 1, so 0.95 gives the 95th percentile. |
| `rank(reading)` | Returns the share of the readings that are at most this one. |
| `count`, `smallest()`, `largest()` | Return the number of readings and the two extremes, exactly. |
| `each_stored(visit)` | Visits each stored reading with its *weight*, which is the number of readings that it stands for. If a visit fails, so does the call. |
| `save(edit buffer)` | Writes the sketch at the start of a buffer, and returns the number of bytes. |
| `saved_size()`, `max_saved_size` | Give the bytes that this sketch needs, and the most that any does, which is 4,279. |
| `Sketch.load(bytes)` | Returns the sketch at the start of some bytes, and the number of them that it used. |

An empty sketch has no quantiles, ranks or extremes, so those calls return none. A quantile is never interpolated, so the median of 1 to 100 is 50.

A call that's given a NaN fails with `Refused.not_a_number`, whatever the number of times. Any other call that would take the count past 2^63 - 1 fails with `Refused.too_many_readings`. Either way, the sketch is left as it was. Your program panics if it passes a fraction outside 0 to 1 or a negative number of times, so check a number from outside with `Fraction.of(x)` or `Count.of(n)`.

Adding a reading 1 time is just `add`. Adding it 0 times changes nothing, and is accepted even by a sketch that can count no more. After a larger number, the answers are as close as after that many single adds, but needn't be the very same.

An add takes about 5 ns, a query usually takes under a microsecond, and a merge takes about 8 µs. Twenty million readings from 360 blades take under a fifth of a second.

## How close the answers are
Until more than 1,024 readings have arrived, singly or repeated, each one is stored and every answer is exact. After that, a sketch's worst error in rank over the 99 percentiles is typically 0.35%. So the 95th percentile is almost always somewhere from the 94th to the 96th. Where readings are sparse, its value may still be far from the true one.

<!-- tests/tails.tests tests this limit, and looks for the words in bold. Change both together. -->
**A rank may be off by 1% of the count, in either direction.** It's seldom that much, but that's a matter of chance and not a guarantee. The limit is no smaller in the tails, so readings that make up a smaller share can be hidden or magnified:

- Thirty million high readings among thirty billion can rank as if only 128 had passed a limit. If they were all dropped, it's as if just one had.
- Ten spikes among 55,556 readings can become the 99.9th percentile, which should take 56 of them. That happened for 10 of 200 seeds.

**An alarm, or a time over a limit, mustn't rest on a share smaller than 1% of the count.** That rules out percentiles past the 99th, and `1 - rank(limit)` for a limit that's seldom passed. For those, use what's exact:

- To learn whether a limit was ever passed, compare it with `largest()`. A rank just short of 1 shows that too, but not how often.
- To learn how often or for how long, choose the limit beforehand, and count the readings over it as they arrive. Report that counter and roll it up along with the sketch. Or add just those readings to a second sketch, whose `count` is exact.

The same goes for the lowest readings, with `smallest()`.

## Saving and loading
A saved sketch takes 183 bytes, plus 4 for each stored reading, and several can lie end to end in one message. Moving the bytes is your job, so here a controller and a monitor share one program.

<!-- example saving: test/readme_saving.sh runs this, and expects the text block after it. -->
```stet
import wind/bladesketch { Sketch, max_saved_size }

// The controller saves its blades end to end, and returns the size of the message.
fn write_message(blades: [Sketch], edit message: [u8]) -> Size {
  var size = 0
  for blade in blades { size += blade.save(edit message[size..]) }
  size
}

data WrongBladeCount { expected: Size, came: Size }

WrongBladeCount is Shown {
  fn text(self) -> LogLine { "{@expected} blades were expected, and {@came} came" }
}

// The monitor loads them one after another, and rolls them up.
fn roll_up(message: [u8], expected: Size) -> Sketch {
  var turbine = Sketch.new(4), at = 0, came = 0
  while at < message.size {
    (blade, used) = Sketch.load(message[at..])
    turbine.merge(blade)
    at += used
    came += 1
  }

  // A message that's cut between two sketches looks whole, so only their number shows the loss.
  if came != expected { fail WrongBladeCount { expected, came } }
  turbine
}

fn main() {
  var blades = [Sketch.new(1), Sketch.new(2), Sketch.new(3)]
  for i in 1..=10_000 {
    for b in 1..=3 { blades[b - 1].add(F32(b * i)) }
  }

  var message = [u8(0); 3 * max_saved_size]
  size = write_message(blades, edit message)

  turbine = roll_up(message[..size], 3)
  high = turbine.quantile(0.95) else return
  Console.print("95% of {turbine.count} readings are at most {high}")
}
```

It prints:

```text
95% of 30000 readings are at most 25482
```

**Check the number of blades,** since a message that's cut between two sketches looks whole. Without its third blade, this monitor gives no percentile, and fails with `3 blades were expected, and 2 came`. Counting blades can't show that one came twice in place of another. If that could happen, send each blade's name too, as the next example does.

A loaded sketch needs no seed, and goes on just as the original would have. The bytes are the same on every processor, and later releases will still load them. [FORMAT.md](FORMAT.md) has their layout.

If the buffer is too short, `save` fails with `BufferTooShort` and leaves it as it was. `load` fails with the first `Unloadable` that applies, and each prints as words for an operator's log.

| Refusal | When it's given |
|-|-|
| `:not_a_sketch` | The first four bytes, as far as they go, aren't `BVQS`. |
| `:unknown_version` | There's a fifth byte, and it isn't 1. |
| `:cut_short` | The bytes end too soon, even if there are none, so wait for more. |
| `:damaged` | The checksum is wrong, or the contents make no sense. The count and the sizes in the header are checked once the first 179 bytes have come, and the rest once they all have. |

A change to one byte is always refused. Changes to several can look cut short, so put a time limit on any wait. Other accidental damage passes the checksum about once in four billion times. That's no defense against forgery, since well-formed readings load whether or not they were measured, and one wild count can swamp a roll-up.

## Reporting again and again
**A reading must reach a roll-up only once.** Bytes can't tell old readings from new, so a merge counts them all. If a monitor merges each hourly report of a blade's running sketch, a day's first hour counts 24 times and its last just once, which can hide a recent fault. Two sketches that keep taking each other in count their readings again too, and their errors grow, typically to 1% after thirty rounds. Report in one of these ways instead:

- The monitor keeps only each blade's latest sketch, and rolls up afresh. This survives a lost or repeated report, since the next one has all that a lost one had, and a repeat adds nothing.
- The controller starts a new sketch after each report, and the monitor merges each report once. Then a lost report's readings are gone for good, and a repeated one's count twice.

Here's the first way, for a blade that reads 1 for 22 hours and then 3.

<!-- example hourly: test/readme_hourly.sh runs this, and expects the text block after it. -->
```stet
import wind/bladesketch { Sketch }

// Saved bytes don't say whose they are or when they were saved, so send that with them.
data Report { blade: Int, hour: Int, bytes: List<u8> }

fn report_of(blade: Int, hour: Int, sketch: Sketch) -> Report {
  var bytes = List.filled(sketch.saved_size(), u8(0))
  _ = sketch.save(edit bytes)
  Report { blade, hour, bytes }
}

type Monitor { expected: Size, latest: Map<Int, Latest> = Map() }
type Latest { hour: Int, sketch: Sketch }
data WrongBladeCount { expected: Size, came: Size }

// A report replaces its blade's last one, unless it's a repeat or was overtaken on the way.
fn Monitor.receive(edit self, report: Report) {
  if @latest.get(report.blade) is some(kept) and kept.hour >= report.hour { return }
  (sketch, _) = Sketch.load(report.bytes)
  @latest[report.blade] = Latest { hour: report.hour, sketch }
}

// Each roll-up starts empty, so it takes in each reading once.
fn Monitor.roll_up(self) -> Sketch {
  if @latest.size != @expected { fail WrongBladeCount { expected: @expected, came: @latest.size } }
  var turbine = Sketch.new(2)
  for _, kept in @latest { turbine.merge(kept.sketch) }
  turbine
}

fn main() {
  var blade = Sketch.new(1), monitor = Monitor { expected: 1 }
  for hour in 1..=24 {
    for _ in 0..1000 { blade.add(if hour <= 22 { 1.0 } else { 3.0 }) }
    report = report_of(1, hour, blade)

    // Hour 5's report is lost, and hour 24's comes twice.
    if hour != 5 { monitor.receive(report) }
    if hour == 24 { monitor.receive(report) }
  }

  turbine = monitor.roll_up()
  median = turbine.quantile(0.5) else return
  high = turbine.quantile(0.95) else return
  Console.print("{turbine.count} readings have a median of {median}, and 95% are at most {high}")
}
```

It prints:

```text
24000 readings have a median of 1, and 95% are at most 3
```

A blade's part of the roll-up is only as recent as its latest report, so watch for one whose reports have stopped. The hour must keep rising from day to day and through a restart. A controller that restarts should load its last saved sketch, or its next report will replace the blade's history.

## Releasing your program
Your program proves some of this package's claims again, which takes about a minute the first time. To prove that it doesn't panic, begin its `main` with `claim never panics`. A program with `must not panic` can't be released, since that line doesn't use this package's claims to rule out its guards.

## The demo
The demo simulates a farm of 360 blades, and finds the cracked ones by their 95th percentiles. Run it from this folder, and add `--help` to see its options.

    $ stet build demo/main.stet -o tmp/demo && tmp/demo
    20,000,160 readings from 360 blades

    m/s²                       min  median    95th     max
    farm                      0.01    0.74    1.42   13.82
    turbine 35                0.09    0.71    1.54   12.00
      blade 1                 0.09    0.70    1.34    8.20
      blade 2                 0.10    0.67    1.29    7.65
      blade 3, suspect        0.11    0.76    3.34   12.00
    …

## What's proved
These hold for every sketch, after any adds, merges and loads.

- **Counting.** An add or a merge raises `count` by exactly its number of readings, and the stored weights add up to it. `each_stored` gives each stored reading and its weight once, unless the visit fails.
- **Extremes.** `smallest()` and `largest()` return exactly the least and the greatest reading that arrived. Among n readings, the quantile at a fraction of at most 1/n is the least, and the quantile at 1, or at any fraction above (n - 1)/n, is the greatest.
- **Real readings.** Every stored reading and every quantile is a reading that arrived, and is never a NaN.
- **Ranks.** A rank is 0 below the smallest reading, 1 from the largest on, and strictly between 0 and 1 everywhere else. There it's the stored weight at or below the reading, kept from 1 to n - 1 and divided by n, or the greatest 64-bit float below 1 if that rounds to 1. It never falls as the reading rises.
- **Quantiles.** A quantile's own rank reaches its fraction, and for a fraction above 0, no lower reading's does. It's a stored reading, unless the fraction is one that gives an extreme. A higher fraction never gives a lower reading.
- **Halving.** To make room, a sketch halves a group of its stored readings. That step keeps just the alternate readings that a full sort would, and changes none outside the group.
- **Repeats.** Adding a reading 1 time leaves the sketch that `add` would, to the bit, and adding it 0 times changes nothing. Whatever the number, a call halves a group at most 1,087 times, and stores at most 1,087 batches of copies.
- **Refusals.** An add, a merge or a rank is refused just when it's given a NaN or would make the count too large. A refusal gives the right reason, and changes nothing. Only an empty sketch answers none.
- **Saving.** `save` writes the layout in FORMAT.md, in just the bytes that `saved_size()` tells, and changes no others. It's refused only for a shorter buffer, and then changes none.
- **Loading.** If a saved sketch loads, it has the original's count, extremes and random state, and the same stored readings and weights in the same order. Saving it at once gives the very bytes that it came from.
- **Bad bytes.** A whole saved sketch with one byte changed is always refused, and never as `:cut_short`. An unchanged one with its end missing is always refused as `:cut_short`. `:not_a_sketch`, `:unknown_version` and `:cut_short` are given just when FORMAT.md says, so `max_saved_size` bytes or more are never cut short.
- **Safety.** No call allocates. Every call but `Sketch.new` is also proved not to panic or loop forever, if its fraction or its number of times is in range. For `each_stored`, that's proved with a visit that does nothing.

The proofs have these limits:

- A loaded sketch's answers agree with each other as above, whatever the bytes were. But that its count is right, that its readings were measured and that none lay beyond its extremes all rest on the saver's word.
- The proofs are about the source code, and rely on the claims of Stet's library. That nothing allocates is checked in this project's build, and not again in yours or in JavaScript.
- The claim on `each_stored` is proved for the visits in this project, and stops at a one-line helper that calls the visit. That helper is only tested.

## What's only tested
- **How close the answers are** isn't proved, even up to 1,024 readings. Tests hold them to within 1% of a full sort's, for many kinds of stream, histogram, tail and merge, even with a shared seed. In a farm of twenty million readings, no blade, turbine or farm was off by 0.7%.
- **That each weight lands on the right reading** is tested against a plain, slow sketch, whose stored readings and answers have to match to the bit. Tests also show that nothing is dropped until more than 1,024 readings have arrived, and that no reading is stored more often than it arrived.
- **That every saved sketch loads,** and goes on as the original would have, is tested in the same way. So is the rule that bytes are damaged only for the reasons in FORMAT.md. Fixed bytes of version 1, which were made in another language, still load.
- **That every processor gives the same answers and bytes** is tested for AVX-512, for AVX2 and without vectors. No test runs the optimized code for older x86 processors, or for arm64.
- **The size and the work** are tested in part. A sketch takes 4,288 bytes, a blade's 95th percentile is usually found in a scan or two of the stored readings, and the largest repeats that were tried halve them at most 126 times. The times above are measured, and no test checks them.
- **The three examples** print what's shown. The saving monitor gives no percentile for a cut message or for other numbers of blades from 0 to 6, and the hourly one counts each reading once when reports are lost, repeated or late.
- **That your program can be released** is tested on new projects with many mixes of calls, including the examples.

## Changing the package
[MAINTAINING.md](MAINTAINING.md) has the design, a map of the code and its checks, and the time of each call. [NOTES.md](NOTES.md) has the rules that any change must keep.
