# Shared by the scripts here, which run in an empty folder with the built program in $PROGRAM.
mkdir work
export TMPDIR="$PWD/work"

fail() { echo "$1"; cat err; exit 1; }

# A script can set this to a command, which `tune` then has start the program.
launcher=

# tune CODE ARGUMENTS...: saves what the program prints in out and err, and checks its exit code.
tune() {
  expected_code=$1
  shift
  code=0
  $launcher "$PROGRAM" "$@" > out 2> err || code=$?
  [ "$code" = "$expected_code" ] || fail "expected exit code $expected_code, but got $code"
  [ -z "$(ls -A work)" ] || fail "temporary files were left behind"
}

recommends() { [ "$(cat out)" = "$1" ] || fail "expected $1, but got $(cat out)"; }
reports() { grep -q -- "$1" err || fail "expected a line like: $1"; }

# ran COUNT: checks how often a command was started, if it adds a line to `starts` each time.
ran() { [ "$(wc -l < starts)" = "$1" ] || fail "expected $1 starts, but got $(wc -l < starts)"; }

# ./save_pid "$PROGRAM" ARGUMENTS...: runs the tuner with its process id in tuner.pid, so that a
# trial can signal it. A trial's $PPID won't do, since that's the process that tracks it. `exec`
# keeps the shell's id, so the file is there before the tuner starts. This isn't a function, because
# `env` and `timeout` have to run it.
cat > save_pid <<'END'
#!/bin/sh
echo $$ > tuner.pid
exec "$@"
END
chmod +x save_pid
