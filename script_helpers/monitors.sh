# Helpers for the scripts that release a monitor as a user of this package would. A script reads
# this file with `.`, from the package's folder.

package=$PWD
folder=$(mktemp -d)
trap 'rm -rf "$folder"' EXIT

# expect_printed PRINTED ANSWER
expect_printed() {
  if [ "$1" != "$2" ]; then
    printf 'The monitor printed:\n%s\nIt should have printed:\n%s\n' "$1" "$2" >&2
    exit 1
  fi
}

# write_monitor NAME SOURCE
# Moves to a new project that has the package as NAME, and SOURCE as its program. The cache starts
# empty, since a proof that's left from another program could hide one that fails here.
write_monitor() {
  cd "$(mktemp -d "$folder/XXXXXX")"
  export STET_CACHE="$PWD/cache"
  stet new monitor tool empty > /dev/null
  cd monitor
  stet add "$package" "$1" > /dev/null
  printf '%s\n' "$2" | sed "s|^import wind/bladesketch|import $1|" | tee src/main.stet
}

# prove_monitor NAME SOURCE
# Proves SOURCE in a new project.
prove_monitor() {
  write_monitor "$1" "$2"

  # This gives up sooner than a release does, so a proof that passes has some room to spare.
  stet prove --time-limit none
}

# expect_release NAME SOURCE ANSWER [INPUT_FILE]
# Proves a monitor, releases it, and checks what the released program prints.
expect_release() (
  prove_monitor "$1" "$2"
  stet release
  printed=$(out/main < "${4:-/dev/null}")
  expect_printed "$printed" "$3"
)

# expect_answers NAME FILLING QUESTION…
# Releases a monitor that fills a sketch, and then makes only the calls that its questions need.
# The sketch is left `empty`, or has the readings 1 to 100 `added` or `merged`.
expect_answers() {
  name=$1 filling=$2
  shift 2
  case $filling in
    empty) body='
  sketch = Sketch.new(1)' ;;
    added) body='
  var sketch = Sketch.new(1)
  for i in 1..=100 { sketch.add(F32(i)) }' ;;
    merged) body='
  var sketch = Sketch.new(1), other = Sketch.new(2)
  for i in 1..=50 { sketch.add(F32(i)) }
  for i in 51..=100 { other.add(F32(i)) }
  sketch.merge(other)' ;;
    *) echo "No such filling: $filling" >&2; exit 2 ;;
  esac

  answers=
  for question in "$@"; do
    if_empty=none
    case $question in
      count) code='show(F64(sketch.count))' answer=100 if_empty=0 ;;
      smallest) code='show(sketch.smallest().map(x => F64(x)))' answer=1 ;;
      largest) code='show(sketch.largest().map(x => F64(x)))' answer=100 ;;
      median) code='show(sketch.quantile(0.5).map(x => F64(x)))' answer=50 ;;
      95th) code='show(sketch.quantile(0.95).map(x => F64(x)))' answer=95 ;;
      rank) code='show(sketch.rank(95.0))' answer=0.95 ;;
      weights) answer=100 if_empty=0 code='var total = 0
  sketch.each_stored((_, weight) => { total += weight })
  show(F64(total))' ;;
      *) echo "No such question: $question" >&2; exit 2 ;;
    esac

    if [ "$filling" = empty ]; then answer=$if_empty; fi
    answers="$answers $answer"
    body="$body
  $code"
  done

  expect_release "$name" 'import wind/bladesketch { Sketch }

fn show(answer: F64?) { Console.print(if answer is some(x) { "{x}" } else { "none" }) }

fn main() {'"$body
}" "$(printf '%s\n' $answers)"
}
