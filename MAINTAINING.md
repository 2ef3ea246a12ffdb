# Maintaining bladesketch
This page is for someone who changes the package. README.md says how to use it, and what's proved and what's only tested. NOTES.md has the rules that a change must keep.

## The design
It's a KLL sketch, whose levels share one array of 1,024 slots. A reading on level h has a weight of 2^h. When the array is full, the lowest full level is sorted, and a coin toss moves its odd or its even readings up a level. The top of compactors.stet shows how the levels lie in the array.

A merge mixes the two sketches' coins, so errors don't build up if a blade's new sketches keep using its seed. A repeated reading goes straight onto the top level, as up to 1,024 copies, and each level below takes one bit of the remainder.

## The code
| File | What it has |
|-|-|
| bladesketch.stet | The calls that users make, and their claims |
| compactors.stet | The levels, and how readings are inserted, merged and compacted |
| ranks.stet, candidates.stet | The scans that answer a rank or a quantile |
| saving.stet | The saved form, which FORMAT.md describes |
| network.stet, columns.stet, pieces.stet, runs.stet | The sorting and halving of a level |
| keys.stet, rows.stet | Readings as integers, and sixteen of those as a vector |
| laws.stet, proved.stet | Claims about several calls |
| proofs/ | Most of the lemmas |

The claims speak of `arrived`, a list that only proofs can see, which has every reading that was added or merged in. In a loaded sketch, it starts as the stored readings and the two extremes.

## The checks
Run `stet test` as you work, and .ci/run before a change lands.

**Run slow/releases.sh after you change or prune a proof.** A program that imports the package proves some of its claims again, and a search that succeeds in this folder can fail there. The script releases new projects with empty caches, and takes twenty minutes or more.

| Where | What belongs there |
|-|-|
| x.tests, beside x.stet | The tests of that file, which can see its private names |
| tests/ | The tests that only use the package as a caller would |
| tests/helpers.tests | Any helper that two files of tests use |
| tests/shapes.stet | The awkward streams, which both tests and a script use |
| tests/plain.tests, tests/format.tests | A plain sketch and a plain saved form, to compare with |
| test/ | The scripts that `stet test --scripts` runs |
| script_helpers/ | What only the scripts in test/ and slow/ use |
| slow/ | The scripts that are too slow for every change |

Never share code between the package and a spec function, tests/plain.tests or tests/format.tests, however alike they look. One slip would then change both. Never change the bytes in tests/version_1.tests.

### README.md's examples
A comment above each example names it, and the `text` block after it is what it prints. The scripts read both from README.md. To add an example, give it a name and a script called test/readme_NAME.sh, or test/readme_examples_are_named.sh will fail.

| Example | What runs it | What else checks it |
|-|-|-|
| `roll_up` | test/readme_roll_up.sh | test/readme_roll_up_proofs.sh proves it. |
| `saving` | test/readme_saving.sh | test/readme_saving_lost_blades.sh gives its monitor lost, extra and cut blades. |
| `hourly` | test/readme_hourly.sh | That script also runs script_helpers/hourly.tests.in on its monitor. |

slow/releases.sh releases all three. tests/tails.tests checks that README.md gives the limit of 1% that the tests use.

## Times
These are from bench/main.stet, on a server's core with AVX-512. To compare two builds, use `stet profile OLD NEW`.

| Call | Usual time | When it's slower |
|-|-|-|
| `add` | 4.5 ns | |
| `add_repeated` | 140 ns for a dozen, 1 µs for millions and 5 µs for the largest number | It takes up to about 20 µs if it has to compact many levels. |
| `merge` | 8 µs | |
| `quantile` | 500 ns | It takes up to about 6 µs among many equal readings, or if they repeat in step with its sample. Past some billions of readings, it can take tens of µs. |
| `rank` | 110 ns | |
| `save` | 550 ns | |
| `load` | 750 ns | |

`smallest` and `largest` scan the readings on level 0.

bench/monitor.stet times a whole monitor, which adds twenty million readings to 360 blades, and rolls them up and reports twelve times along the way. One run takes about 0.11 s, or 0.15 s with only AVX2.
