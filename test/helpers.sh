# Shared by the scripts here, which run in an empty folder with the built program in $PROGRAM.
mkdir work
export TMPDIR="$PWD/work"

fail() { echo "$1"; cat err; exit 1; }

# tune CODE ARGUMENTS...: saves what the program prints in out and err, and checks its exit code.
tune() {
  expected_code=$1
  shift
  code=0
  "$PROGRAM" "$@" > out 2> err || code=$?
  [ "$code" = "$expected_code" ] || fail "expected exit code $expected_code, but got $code"
  [ -z "$(ls -A work)" ] || fail "temporary files were left behind"
}

recommends() { [ "$(cat out)" = "$1" ] || fail "expected $1, but got $(cat out)"; }
reports() { grep -q -- "$1" err || fail "expected a line like: $1"; }
