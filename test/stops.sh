#!/bin/sh
# Stops a recorded race with each signal, in a trial and in a check, and carries it on.
set -eu
. "$(dirname "$0")/helpers.sh"

# If the file `signal` is there, this sends it to the tuner, and ends as $ENDING says. 0 is none.
cat > interrupt <<'END'
[ -e signal ] || exit 0
signal=$(cat signal)
rm signal
kill -"$signal" "$(cat tuner.pid)"
eval "$ENDING"
END

# Each process of a trial holds the lock, so the next trial fails if one is left.
cat > render <<'END'
exec 9> lock
flock -n 9 && [ -z "$(ls -A "$3")" ] || exit 1
echo "$2" > "$3/frame"
[ "$1 $PLACE" != "0 trial" ] || sh interrupt || exit
sleep "$1"
END

# stopped_by SIGNAL ARGUMENTS...: expects the run to end by it, with only the baseline on record.
stopped_by() {
  expected_code=$((128 + $1))
  shift
  code=0
  env --default-signal ./save_pid "$PROGRAM" "$@" > out 2> err || code=$?
  [ $code = $expected_code ] || fail "expected exit code $expected_code, but got $code"
  recommends ''
  [ "$(wc -l < r/trials.csv)" = 3 ] || fail "a trial that was under way was recorded"
}

set -- --record r --passes 1 --slowdown 100 --current a=0.5 --try a=0 \
  --check '[ "$PLACE" != check ] || sh interrupt' cave -- sh render {a} {scene} {out}

export PLACE ENDING
for PLACE in trial check; do
  for signal in 1 2 15 9; do
    for ENDING in 'exit 0' 'exit 1' 'sleep 60'; do
      echo $signal > signal
      stopped_by $signal "$@"
    done
  done
done

# A large process takes a while to die, and the next run starts at once.
echo 0 > signal
PLACE=trial
ENDING='python3 -c "import os, time; held = b\"x\" * (1 << 30)
os.kill($(cat tuner.pid), 9); time.sleep(60)"'
stopped_by 9 "$@"

# This trial starts a second tuner on the same folder.
echo 0 > signal
PLACE=trial
ENDING='"$PROGRAM" --record r --current a=1 --try a=2 s -- echo {a} {scene} 2> second
echo $? >> second'
tune 0 "$@"
recommends a=0
reports 'resuming, with 2 '
[ "$(paste -s -d ' ' second)" = 'racetune: the record is in use by another tuner 1' ] \
  || fail "the second tuner said: $(cat second)"
