# Helpers for the scripts that release a monitor as a user of this package would. A script reads
# this file with `.`, from the package's folder.

package=$PWD
folder=$(mktemp -d)
trap 'rm -rf "$folder"' EXIT

# expect_release NAME SOURCE ANSWER
# Releases SOURCE in a new project that has the package as NAME, and checks what it prints. The
# cache starts empty, since a proof that's left from another program could hide one that fails here.
expect_release() (
  work=$(mktemp -d "$folder/XXXXXX")
  export STET_CACHE="$work/cache"
  cd "$work"
  stet new monitor tool empty > /dev/null
  cd monitor
  stet add "$package" "$1"
  printf '%s\n' "$2" | sed "s|^import wind/bladesketch|import $1|" | tee src/main.stet
  stet release
  stet prove

  printed=$(out/main)
  if [ "$printed" != "$3" ]; then
    printf 'The monitor printed:\n%s\nIt should have printed:\n%s\n' "$printed" "$3" >&2
    exit 1
  fi
)

# expect_readme NAME
expect_readme() {
  example=$(sed -n '/^```stet$/,/^```$/p' README.md | grep -v '^```')
  expect_release "$1" "$example" "95% of 200000 readings are at most 9.0"
}
