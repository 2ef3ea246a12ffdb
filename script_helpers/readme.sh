# Helpers for the scripts that check README.md's examples. A script reads this file with `.`, from
# the package's folder.
#
# The line above each example is a comment that begins `<!-- example NAME:`. Its `stet` block is the
# program, and the next `text` block is what that prints. test/readme_NAME.sh checks it.

readme=$PWD/README.md

# readme_block NAME LANGUAGE
# Prints the named example's first block in that language, and fails if it has none.
readme_block() {
  awk -v name="$1:" -v fence="\`\`\`$2" '
    /^<!-- example / { is_named = $3 == name }
    is_inside && $0 == "```" { exit }
    is_inside { print }
    is_named && $0 == fence { is_inside = 1 }
    END { exit !is_inside }
  ' "$readme" || { echo "README.md has no $2 block for the example $1." >&2; return 1; }
}

# read_example NAME
# Sets `example` to the example's program, and `answer` to what README.md says that it prints.
read_example() {
  example=$(readme_block "$1" stet)
  answer=$(readme_block "$1" text)
}
