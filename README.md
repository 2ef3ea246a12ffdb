# bladesketch
Estimates the percentiles of a stream of readings, such as a turbine blade's vibration, without keeping them. A sketch takes 4.3 KB however many readings it has seen, and never allocates. Sketches merge, so blades roll up into turbines and a whole farm. They can be saved as bytes, and loaded anywhere.

Add it to a program with `stet add PATH/TO/THIS/FOLDER wind/bladesketch`, and then:

<!-- example roll_up: test/readme_roll_up.sh runs this, and expects the text block after it. -->
```stet
import wind/bladesketch { Sketch }

fn main() {
  // Give each sketch a seed of its own, so that their errors tend to cancel when they're merged.
  var calm = Sketch.new(1), shaky = Sketch.new(2), turbine = Sketch.new(3)
  for i in 1..=100_000 {
    calm.add(F32(i) / 100_000.0)
    shaky.add(F32(i) / 10_000.0)
  }

  turbine.merge(calm)
  turbine.merge(shaky)
  high = turbine.quantile(0.95) else return  // An empty sketch has no percentiles.
  Console.print("95% of {turbine.count} readings are at most {high.to_fixed(1)}")
}
```

It prints:

```text
95% of 200000 readings are at most 9.0
```

| Call | What it does | Rough time |
|-|-|-|
| `Sketch.new(seed)` | Returns an empty sketch. The same seed and calls give the same answers. | |
| `add(reading)` | Records an F32. | 4.5 ns |
| `add_repeated(reading, times)` | Records a reading from 0 to 2^63 - 1 times, as from a histogram or a parked blade. | 0.1 to 5 µs |
| `merge(other)` | Takes in another sketch's readings. | 8 µs |
| `quantile(fraction)` | Returns the reading at a fraction from 0 to 1. Within one reading's share of either end, it's the exact extreme. | 500 ns |
| `rank(reading)` | Returns the share of the readings that are at most this one. | 110 ns |
| `count`, `smallest()`, `largest()` | These are exact. The last two scan the newest readings. | |
| `each_stored(visit)` | Visits each stored reading with its weight. If a visit fails, so does the call. | |
| `save(edit buffer)` | Writes the sketch at the start of a buffer, and returns the number of bytes. | 550 ns |
| `saved_size()`, `max_saved_size` | The bytes that this sketch needs, and the most that any does, which is 4,279. | |
| `Sketch.load(bytes)` | Returns the sketch at the start of some bytes, and the number that it used. | 750 ns |

An empty sketch answers none. A call fails with `Refused` if it's given a NaN reading, or would take the count past 2^63 - 1. The times are from bench/main.stet, on a server's core with AVX-512. A quantile takes up to about 6 µs among many equal readings, or if they repeat in step with the sketch's sample. Past some billions of readings, it can take tens of µs. `add_repeated` takes about 140 ns for a dozen times, 1 µs for millions and 5 µs for the largest number, and up to about 20 µs if it has to compact many levels. No test checks these times.

`add_repeated` with 1 is just `add`, and with 0 it changes nothing. A NaN is refused whatever the number, and a number that's too large adds none of its readings. Ranks and percentiles are as close as after that many single adds, but needn't be the very same.

bench/monitor.stet times a whole monitor: twenty million readings over 360 blades, with a roll-up and a report twelve times along the way. One run takes about 0.11 s, or 0.15 s with only AVX2. The answers are meant to be the same on every processor, and "What's only tested" says which are compared.

## Saving and loading
A saved sketch takes 183 bytes, plus 4 for each stored reading. Several can lie end to end in one message. Moving the bytes is your job, so here a controller and a monitor share one program:

<!-- example saving: test/readme_saving.sh runs this, and expects the text block after it. -->
```stet
import wind/bladesketch { Sketch, max_saved_size }

// The controller saves its blades end to end, and returns the size of the message.
fn write_message(blades: [Sketch], edit message: [u8]) -> Size {
  var size = 0
  for blade in blades { size += blade.save(edit message[size..]) }
  size
}

data WrongBladeCount { expected: Size, came: Size }

WrongBladeCount is Shown {
  fn text(self) -> LogLine { "{@expected} blades were expected, and {@came} came" }
}

// The monitor loads them one after another, and rolls them up.
fn roll_up(message: [u8], expected: Size) -> Sketch {
  var turbine = Sketch.new(4), at = 0, came = 0
  while at < message.size {
    (blade, used) = Sketch.load(message[at..])
    turbine.merge(blade)
    at += used
    came += 1
  }

  // A message that's cut between two sketches looks whole, so only their number shows the loss.
  if came != expected { fail WrongBladeCount { expected, came } }
  turbine
}

fn main() {
  var blades = [Sketch.new(1), Sketch.new(2), Sketch.new(3)]
  for i in 1..=10_000 {
    for b in 1..=3 { blades[b - 1].add(F32(b * i)) }
  }

  var message = [u8(0); 3 * max_saved_size]
  size = write_message(blades, edit message)

  turbine = roll_up(message[..size], 3)
  high = turbine.quantile(0.95) else return
  Console.print("95% of {turbine.count} readings are at most {high}")
}
```

It prints:

```text
95% of 30000 readings are at most 25482
```

With any other number of blades, it gives no percentile. Without the third, it fails with `3 blades were expected, and 2 came`. The number can't show that one blade came twice in place of another, so if that could happen, send each blade's name too, as the next example does.

A loaded sketch needs no seed, and goes on just as the original would have. Saving it at once gives the bytes that it came from. The bytes are the same on every processor, and later releases will still load them. [FORMAT.md](FORMAT.md) has the layout.

`save` fails with `BufferTooShort`, and leaves the buffer as it was. `load` fails with the first `Unloadable` that applies. Each prints as words for an operator's log.

| Refusal | When |
|-|-|
| `:not_a_sketch` | The first four bytes, as far as they go, aren't `BVQS`. |
| `:unknown_version` | There's a fifth byte, and it isn't 1. |
| `:cut_short` | The bytes end too soon, even if there are none, so wait for more. It's never given for a whole sketch with one byte changed, or for `max_saved_size` bytes or more. |
| `:damaged` | The checksum is wrong, or the contents make no sense. The count and the levels' sizes are checked once the first 179 bytes have come, and the rest once they all have. FORMAT.md lists the checks. |

A change to one byte is always refused. Changes to several can still look cut short, if they leave the count and the sizes agreeing, so put a time limit on any wait. Other accidental damage passes the CRC-32 about once in four billion times. That's no defense against forgery: well-formed readings load, whether or not they were measured.

## Reporting again and again
**A reading must reach a roll-up only once.** Bytes can't tell old readings from new, so a merge counts them all. If a monitor merges each hourly report of a blade's running sketch, a day's first hour counts 24 times and its last just once, which can hide a recent fault. Do one of these instead:

- **The monitor keeps only each blade's latest sketch, and rolls up afresh.** This survives a lost or repeated report, since the next one has all that a lost one had, and a repeat adds nothing.
- **The controller starts a new sketch after each report,** and the monitor merges each report once. This survives neither. A lost report's readings are gone for good, and a repeated one's count twice.

Here's the first way, for a blade that reads 1 for 22 hours and then 3:

<!-- example hourly: test/readme_hourly.sh runs this, and expects the text block after it. -->
```stet
import wind/bladesketch { Sketch }

// Saved bytes don't say whose they are or when they were saved, so send that with them.
data Report { blade: Int, hour: Int, bytes: List<u8> }

fn report_of(blade: Int, hour: Int, sketch: Sketch) -> Report {
  var bytes = List.filled(sketch.saved_size(), u8(0))
  _ = sketch.save(edit bytes)
  Report { blade, hour, bytes }
}

type Monitor { expected: Size, latest: Map<Int, Latest> = Map() }
type Latest { hour: Int, sketch: Sketch }
data WrongBladeCount { expected: Size, came: Size }

// A report replaces its blade's last one, unless it's a repeat or was overtaken on the way.
fn Monitor.receive(edit self, report: Report) {
  if @latest.get(report.blade) is some(kept) and kept.hour >= report.hour { return }
  (sketch, _) = Sketch.load(report.bytes)
  @latest[report.blade] = Latest { hour: report.hour, sketch }
}

// Each roll-up starts empty, so it takes in each reading once.
fn Monitor.roll_up(self) -> Sketch {
  if @latest.size != @expected { fail WrongBladeCount { expected: @expected, came: @latest.size } }
  var turbine = Sketch.new(2)
  for _, kept in @latest { turbine.merge(kept.sketch) }
  turbine
}

fn main() {
  var blade = Sketch.new(1), monitor = Monitor { expected: 1 }
  for hour in 1..=24 {
    for _ in 0..1000 { blade.add(if hour <= 22 { 1.0 } else { 3.0 }) }
    report = report_of(1, hour, blade)

    // Hour 5's report is lost, and hour 24's comes twice.
    if hour != 5 { monitor.receive(report) }
    if hour == 24 { monitor.receive(report) }
  }

  turbine = monitor.roll_up()
  median = turbine.quantile(0.5) else return
  high = turbine.quantile(0.95) else return
  Console.print("{turbine.count} readings have a median of {median}, and 95% are at most {high}")
}
```

It prints:

```text
24000 readings have a median of 1, and 95% are at most 3
```

A blade's part of the roll-up is only as recent as its latest report, so watch for one whose reports have stopped. The hour must keep rising from day to day and through a restart. A controller that restarts should load its last saved sketch, or its next report will replace the blade's history.

## How close it is
Up to 1,024 readings, every answer is exact. After that, a sketch's worst rank error over the 99 percentiles is typically 0.35%. In the twenty million readings of test/full_size.stet, no blade, turbine or farm is off by 0.7%. So the 95th percentile is almost always somewhere from the 94th to the 96th, and the 99.9th can't be told from the largest reading. Errors grow if two sketches keep taking each other in, which counts their readings again each time: after thirty rounds of that, 1% is typical. The error is in rank, so where readings are sparse, the value may be further off.

<!-- tests/tails.tests tests this limit, and looks for the words in bold. Change both together. -->
**A rank may be off by 1% of the count, in either direction.** It's seldom that much, though that's a matter of chance and not a guarantee. The limit grows with the count, and is no smaller in the tails. So readings that make up a smaller share can be hidden or magnified:

- **Hidden.** Thirty million high readings among thirty billion can rank as if only 128 had passed a limit. If they were all dropped, it's as if just one had.
- **Magnified.** Ten spikes among 55,556 readings can become the 99.9th percentile, which should take 56 of them. That happened for 10 of 200 seeds.

**An alarm, or a time over a limit, mustn't rest on a share smaller than 1% of the count.** That rules out percentiles past the 99th, and `1 - rank(limit)` for a limit that's seldom passed. For those, use what's exact:

- To learn whether a limit was ever passed, compare it with `largest()`. A rank shows that too, since it's 1 only if no reading was higher, and 0 only if none was as low. But a rank just short of 1 doesn't show how often.
- To learn how often or for how long, choose the limit beforehand, and count the readings over it as they arrive. Keep that counter beside the sketch, and report it and roll it up by the same rule. Or add just those readings to a second sketch, whose `count` is exact.

The same goes for the lowest readings, with `smallest()`.

It's a KLL sketch, whose levels share one array of 1,024 slots. When that's full, the lowest full level is sorted, and a coin toss moves its odd or its even items up a level at double weight. A merge mixes the two sketches' coins, so errors don't build up if a blade's new sketches keep using its seed. A repeated reading goes straight onto the top level, as up to 1,024 copies, and each level below takes one bit of the remainder. compactors.stet has the details, network.stet does the sorting, and ranks.stet answers the queries.

## The demo
It simulates 360 blades and twenty million readings, in under a fifth of a second, and finds the cracked blades by their 95th percentiles. `--help` lists its options.

    $ stet build demo/main.stet -o tmp/demo && tmp/demo
    20,000,160 readings from 360 blades

    m/s²                       min  median    95th     max
    farm                      0.01    0.74    1.42   13.82
    turbine 35                0.09    0.71    1.54   12.00
      blade 1                 0.09    0.70    1.34    8.20
      blade 2                 0.10    0.67    1.29    7.65
      blade 3, suspect        0.11    0.76    3.34   12.00
    …

## What's proved
These hold for every sketch, after any adds (single or repeated), merges and loads. The claims are in bladesketch.stet, laws.stet and proved.stet, and most of their lemmas are in proofs/. They speak of `arrived`, a list that only proofs can see, which has every reading that was added or merged in.

- **Weights.** `count` is the number of readings, and the stored weights add up to it. `each_stored` gives each stored reading and its weight once, unless the visit fails.
- **Extremes.** `smallest()` and `largest()` return exactly the least and the greatest reading that arrived, as do the quantiles at 0 and 1. Among n readings, a fraction of at most 1/n gives the least, and one above (n - 1)/n gives the greatest.
- **Real readings.** Every stored reading and every quantile is a reading that arrived, so it's never made up, and never a NaN.
- **Ranks.** A rank is 0 below the smallest reading, 1 from the largest on, and strictly between 0 and 1 everywhere else, at any count. In between, it's the stored weight at or below the reading, kept from 1 to n - 1 and divided by n, or the greatest float below 1 if that rounds to 1. It never falls as the reading rises.
- **Quantiles.** A quantile's own rank reaches its fraction, and for a fraction above 0, no lower reading's does. It's a stored reading, unless the fraction is one that gives an extreme. A higher fraction never gives a lower reading.
- **Repeats.** `add_repeated` raises the count by exactly its number, and the extremes take its reading in. With 1, it leaves the sketch that `add` would, to the bit, and with 0 it changes nothing. Whatever the number, it halves a level at most 1,087 times, and stores at most 1,087 batches of copies. The time that takes is only measured.
- **Sorting.** The step that halves a level picks just the alternate readings that a full sort would, whatever the level's size and order, and changes no slot outside the level.
- **Refusals.** An add, a merge or a rank is refused just when it's given a NaN or would make the count too large. A refusal gives the right reason, and changes nothing. Only an empty sketch answers none.
- **Saving.** `save` writes the layout in FORMAT.md, in just the bytes that `saved_size()` tells, and changes no others. It's refused only for a shorter buffer, and then changes none.
- **Loading.** Saving a sketch that was just loaded gives the very bytes that it came from. If a saved sketch loads, it has the original's count, extremes and coins, and the same stored readings and weights in the same order. That it does load, and then goes on as the original would have, is only tested.
- **Bad bytes.** A whole saved sketch with one byte changed is always refused, and never as `:cut_short`. An unchanged one with its end missing is always refused as `:cut_short`. `:not_a_sketch` and `:unknown_version` are given just when the table above says. Otherwise, bytes are `:damaged` if their first 179 tell of more than 1,024 stored readings, or their count is past 2^63 - 1 or isn't the sum of their weights. Any other bytes are `:cut_short` just if there are fewer than 179, or fewer than those tell of, so never if there are `max_saved_size` or more.
- **Safety.** `add`, `add_repeated`, `merge`, `rank`, `quantile`, `smallest`, `largest`, `saved_size`, `save` and `load` never allocate, panic or loop forever. Nor does `each_stored`, given a visit that does nothing, and a new sketch doesn't allocate. But your own program panics if it passes a fraction outside 0 to 1, or a negative number of times. Use `Fraction.of(x)` or `Count.of(n)` for a number from outside.

How close the answers are isn't proved, even up to 1,024 readings. Ranks and quantiles are proved right for the stored readings and weights. That adding, merging and halving put each weight on the right reading, and not on another that arrived, is only tested.

A program that loads a sketch never saw its readings, so there `arrived` starts as the stored readings and the two extremes in the bytes. Whatever those bytes were, the weights add up to the count, nothing is a NaN, and the extremes, ranks and quantiles agree as above. But that the count is right, that those readings were measured, and that none lay beyond the extremes all rest on the saver's word. They're true of the original readings if this package saved the bytes, and they came through unchanged.

The proofs are about the source code, and rely on the claims of Stet's library. The claim on `each_stored` is about its calls of a one-line helper, and is proved for the visits in this project. That the helper passes each reading and weight on to the visit, and its failure back, is only tested. That nothing allocates is checked in this project's build, and not again in yours or in JavaScript.

## What's only tested
- Ranks and percentiles are within 1% of a full sort's, for seven shapes of stream, three ways of merging, the full-size farm, and generated routines of adds and merges in which every sketch has the same seed. So are those of histograms, in the same seven shapes and with six patterns of numbers up to 2^50. That's a matter of chance, and not a guarantee.
- Generated tails of rare high or low readings are hidden or magnified by no more than 1% of the count, and so are the two in "How close it is".
- That `add`, `add_repeated` and `merge` store the readings that they're given, and not others that arrived. Which level is compacted and when, that its toss is fresh, and which level each survivor or merged reading lands on. The stored readings and every answer are the same, to the bit, as those of the plain sketch in tests/plain.tests, on a turbine's readings, awkward streams and histograms, and generated mixes of adds and merges.
- Every saved sketch loads, and then goes on as the original would have, to the bit. Sketches that are saved and loaded between generated adds and merges match a plain one that never was, and so do stacks of every height.
- Just the nonsense that FORMAT.md lists is damaged. The plain sketch judges generated forms with a correct checksum, and predicts what those that load go on to do.
- The bytes in tests/version_1.tests still load. They were made from FORMAT.md in another language.
- The saving example's monitor gives a percentile for three whole blades, and none for other numbers from 0 to 6, or for a message that's cut inside a blade.
- The hourly example's monitor rolls up each reported reading once, whichever generated reports are lost, repeated or late.
- Nothing is dropped until more than 1,024 readings have arrived, and no reading is stored more often than it arrived.
- A sketch takes 4,288 bytes.
- `add_repeated` makes at most 126 compactions in the cases of compactors.tests, whose numbers have every bit set, up to the largest.
- The 95th percentile of a blade's readings is usually found in a scan or two. ranks.tests counts the scans for twelve simulated blades of 55,556 readings each.
- Builds for AVX-512, for AVX2 and without vectors give the same answers and saved bytes, on streams that reach every size of network (test/processors.sh). Without AVX-512, that script compares the other two and reports a skip. No test runs the optimized code for older x86 processors, or for arm64.
- A program that imports the package passes its proofs and can be released. It has to prove some of the package's claims again, which takes about a minute the first time, and a search that succeeds in this folder can fail there. So scripts try new projects with empty caches. Those in test/ prove the first example, run the other two, run one that repeats a reading, and release programs that make each query, or save and load. slow/releases.sh releases all three examples, the first under two package names. It also releases programs that ask one thing or everything, two that call `add_repeated`, one that only saves, and two that load what it wrote. Run it after you change or prune a proof.

To prove that your own program doesn't panic, begin its `main` with `claim never panics`, as slow/releases.sh does. A program with `must not panic` can't be released, since that line doesn't use this package's claims to rule out its guards.
