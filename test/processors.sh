#!/bin/sh
# Checks that the vector code gives the same answers as code that works a lane at a time, as the
# tests do. A plain build uses AVX-512 if this processor has it, and the other one stops at AVX2.
set -eu

folder=$(mktemp -d)
trap 'rm -rf "$folder"' EXIT

answers_of() {
  name=$1
  shift
  stet build script_helpers/answers.stet "$@" -o "$folder/$name" >&2
  "$folder/$name" > "$folder/$name.txt"
}

answers_of no_vectors --dev
answers_of widest
answers_of no_avx512 --no-avx512

test -s "$folder/no_vectors.txt"
diff "$folder/no_vectors.txt" "$folder/widest.txt"
diff "$folder/no_vectors.txt" "$folder/no_avx512.txt"

if ! grep -qs avx512 /proc/cpuinfo; then
  echo "The other versions agree, but this processor isn't known to have AVX-512." > "$SKIP_FILE"
fi
