#!/bin/sh
# Checks that the monitor in README.md's saving example notices a lost or an extra blade. It's
# changed only to read its message from standard input.
set -eu
. script_helpers/monitors.sh
. script_helpers/readme.sh

read_example saving
stet build script_helpers/blades.stet --dev -o "$folder/blades"
write_monitor wind/bladesketch "import io
$(printf '%s\n' "$example" |
  sed 's/message\[\.\.size\]/io.read_stdin()/; s/size = write_message/_ = write_message/')"
stet build src/main.stet --dev -o monitor

# expect_refusal REASON
# Expects the monitor to fail on its standard input, with this reason and no percentile.
expect_refusal() {
  if ./monitor > printed 2> logged || [ -s printed ] || ! grep -qF "$1" logged; then
    printf 'The monitor should have failed with "%s". It said:\n' "$1" >&2
    cat printed logged >&2
    exit 1
  fi
}

expect_printed "$("$folder/blades" 1 2 3 | ./monitor)" "$answer"
"$folder/blades" 1 2 | expect_refusal "3 blades were expected, and 2 came"
"$folder/blades" | expect_refusal "3 blades were expected, and 0 came"
"$folder/blades" 1 2 3 3 | expect_refusal "3 blades were expected, and 4 came"

# README.md warns that counting blades can't show one that came twice in place of another.
expect_printed "$("$folder/blades" 1 2 2 | ./monitor)" "95% of 30000 readings are at most 18538"

# Wherever a longer message is cut, there's a percentile just if three whole blades are left. The
# cuts are at each blade's end, on either side of it, and in steps through the rest.
"$folder/blades" 1 2 3 1 2 3 > message
came=0 start=0
for number in 1 2 3 1 2 3; do
  end=$((start + $("$folder/blades" $number | wc -c)))
  for size in $(seq $((start + 1)) 89 $((end - 1))) $((end - 1)); do
    head -c "$size" message | expect_refusal "the saved sketch is cut short"
  done

  came=$((came + 1)) start=$end
  if [ $came = 3 ]; then
    expect_printed "$(head -c $end message | ./monitor)" "$answer"
  else
    head -c $end message | expect_refusal "3 blades were expected, and $came came"
  fi
done
