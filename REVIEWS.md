# Reviews

## 2027-01-07, after `add_repeated`
No bug was found.

### What was tried
- 100,000 generated histograms of up to 16,384 bins, against their exact ranks. They had ties, both zeros, infinities, sorted and alternating orders, numbers up to the largest count, and merges of up to 40 sketches that did or didn't share a seed. Counts, weights and extremes were always exact, and so were the percentiles and their ranks up to 1,024 readings. The worst rank error was 0.66%.
- A twin of each of those sketches was saved and loaded along the way, and always ended with the same bytes.
- Large repeats on 20,000 loaded sketches, many with levels that were just full or just short of it. The slowest call took 22 µs, and the slowest quantile 31 µs.
- Every one-byte change and every proper beginning of a saved histogram. All were refused. Bytes written in Python from FORMAT.md loaded, and took a repeat.
- A NaN with the numbers 0 and 2^63 - 1, which is refused, and with -1, which panics in the caller.
- Eleven releases of programs that call `add_repeated` beside different other calls, under three package names and each with an empty cache. All passed.
- tests/repeats.tests as JavaScript and as Wasm, README.md's second example, and the demo.

### For the owner to decide
README.md names each of these gaps, so none counts as a bug.
1. **A large bin of high readings can all but vanish.** With seed 1, add 50 with the number 30,000,000, and then v/100 with the number 100,000,000 for v from 1 to 300. The rank of 10 is 0.9999999957, as if 128 readings had passed it, where thirty million did. The true rank is 0.999, so that's within the promised error, and `largest()` still shows the spike. But a monitor that works out time over a limit from a rank would be badly misled.
2. **A message that's cut between two sketches loses blades without a word.** In README.md's second example, leave off the third blade's bytes. It prints `95% of 20000 readings are at most 18026`, in place of 30000 and 25482. README.md says to check the number of blades, but the example that people will copy doesn't.
3. **One wild number swamps a roll-up.** Give a farm the readings 1 to 100,000, and merge in a loaded sketch that was given 0 with the number 2^63 - 100,001. The farm's 95th percentile becomes 0, and it refuses every further reading. One bad field in a controller's histogram can now do that, and only the caller can screen it.
4. **A damaged size can ask the receiver to wait.** Of the 1,090,125 one-byte changes to a sketch of 4,275 bytes, 63 were refused as cut short and not as damaged. A receiver needs a time limit of its own.

Two other named gaps were as described, and seem harmless. After thirty rounds of two sketches taking each other in, the error was typically 1.0%, and at worst 1.7% in 200 seeds. A program with `must not panic` can't be released.

## 2027-01-07, a second look
No bug was found. This review looked where the one above didn't: at single adds, at other processors, and at the kinds of program that might import the package.

### What was tried
- 60,000 generated streams of single adds, 1.4 billion readings in all, against a full sort. They had sine waves, sawtooths and spikes with periods in and out of step with the levels, subnormals, both zeros and clipped readings. Up to 400 sketches were merged in a random order, each through bytes at any alignment. Counts and extremes were always exact, and so were the percentiles and their ranks up to 1,024 readings. The worst rank error was 0.70%.
- Eighteen releases with empty caches, which all passed. Among them were programs that only load, only merge or only visit, and ones with tasks, a shared sketch, a constant sketch, a map of sketches, a checkpoint file and `must only panic explicitly`. There were also an HTTP server and a Python library. The releases for arm64, WASI, JavaScript and a web page were made, but not run.
- Eight callers posting 800 saved sketches to that server at once, and sixteen tasks adding to one shared sketch. Both counts were exact.
- The optimized code for older x86 processors, which no test runs, forced on in a copy of tests/answers.stet's build. It gave the same answers and saved bytes. So did the plain build under Valgrind, which reported nothing.
- The tests of saving, version 1, refusals, nonsense, extremes and the plain sketch's answers, as JavaScript and as Wasm. All passed.
- bench/monitor.stet before and after `add_repeated`, with the same answers and speed. On sketches of up to 2^62 readings, an add still took under 10 ns, though a merge took up to 26 µs.
- Bytes from another writer that stand for a parked blade by one heavy reading, followed by single adds. The worst rank error was 0.71%.
- Setting a sketch's count, or building one without `new` or `load`, from a user's program. Neither compiles.

### For the owner to decide
README.md or NOTES.md names each of these gaps, so neither counts as a bug.
1. **A controller that sends its running sketch again skews the monitor toward old readings.** Give a blade 1,000 readings an hour for a day, of 1 for 22 hours and then of 3. Each hour, save its sketch and merge that into the monitor's. The blade counts 24,000, and its 95th percentile is 3. The monitor counts 300,000, and its 95th percentile is 1, so the fault is hidden. NOTES.md says that merging a sketch twice counts it twice. But README.md's section on saving doesn't tell a controller to start a new sketch after it sends one, or a monitor to roll up afresh.
2. **A few spikes can be magnified, as well as lost.** Put ten readings of 50 among 55,556 from 0 to 1. The true 99.9th percentile is below 1, but 120 of 2,000 seeds gave 50, and the ten spikes were stored with a weight of up to 160. That's within the promised error, but an alarm on the 99.9th percentile would ring falsely for one such blade in seventeen.
