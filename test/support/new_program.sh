# For scripts that try the package as its users do. Source this from the project's top.
#
# Each program is a new project, which has only what `stet add` copies into it. The cache starts
# empty, so no proof that was found for this project can help.

package=$PWD
scratch=$(mktemp -d)
trap 'rm -rf "$scratch"' EXIT
export STET_CACHE=$scratch/cache

fail() {
  echo "$1" >&2
  exit 1
}

# Runs a command, and shows its output only if it fails.
quietly() {
  "$@" > "$scratch/log" 2>&1 || fail "$(cat "$scratch/log"; echo "$(basename "$PWD"): $* failed")"
}

# expect_release NAME OUTPUT
# Proves and releases the program on standard input, and checks what the release prints. It leaves
# the shell in that program's folder.
expect_release() {
  code=$(cat)
  cd "$scratch"
  quietly stet new "$1" tool empty
  cd "$1"
  quietly stet add "$package" lab/idtrack
  printf '%s\n' "$code" > src/main.stet

  quietly stet prove
  quietly stet release
  printed=$(out/main)
  [ "$printed" = "$2" ] || fail "$1 printed \"$printed\", and not \"$2\""
  echo "$1: released"
}
