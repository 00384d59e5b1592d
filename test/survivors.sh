#!/bin/sh
# Carries a race on while a trial of the last run is still running.
set -eu
. "$(dirname "$0")/helpers.sh"

# The first trial of a=fast kills both processes that run the tuner's program. It writes its frame
# once the file `go` is there.
cat > render <<'END'
(
  if [ "$1" = slow ]; then
    sleep 1
  elif mkdir killed; then
    kill -9 $PPID "$(cat tuner.pid)"
    timeout 30 sh -c 'until [ -e go ]; do sleep 0.1; done'
  fi
  echo "$2" >> "$3/frames"
)
exit $?
END
race='--record r --passes 1 --current a=slow --try a=fast s -- sh render {a} {scene} {out}'
trap 'touch go' EXIT

./save_pid "$PROGRAM" $race > out 2> err && fail "it wasn't killed"

before=$(ls -liR r)
for budget in '--budget 1' ''; do
  tune 1 $budget $race
  recommends ''
  reports 'in use: .* still running'
  [ "$(ls -liR r)" = "$before" ] || fail "the record was changed"
done

touch go
tune 0 $race
recommends a=fast

# The tuner's own report isn't taken for a trial's log.
rm -r r
tune 3 --budget 1 $race
"$PROGRAM" $race > out 2> r/log || fail "$(cat r/log)"
recommends a=fast
