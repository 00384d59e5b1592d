#!/bin/sh
# Suspends the tuner in the middle of a race, as Ctrl-Z does.
set -eu
. "$(dirname "$0")/helpers.sh"

# Counts the starts of a command, and suspends the tuner in the one whose number is $PAUSED.
cat > count <<'END'
#!/bin/sh
echo >> starts
[ "$(wc -l < starts)" != "$PAUSED" ] || kill -"$SIGNAL" "$(cat tuner.pid)"
END
chmod +x count

# tune_with_pause START ARGUMENTS...: races to the end, with a pause of two seconds in that start.
tune_with_pause() {
  export PAUSED=$1
  shift
  rm -f starts
  : > tuner.pid

  # `timeout` makes a process group that isn't an orphan, so that Linux doesn't drop SIGTSTP.
  timeout -k 5 40 ./save_pid "$PROGRAM" "$@" > out 2> err &
  timeout 20 \
    sh -c 'until grep -qs "^State:.T" "/proc/$(cat tuner.pid)/status"; do sleep 0.05; done' \
    || fail "the tuner wasn't suspended"
  sleep 2
  kill -CONT "$(cat tuner.pid)"
  wait $! || fail "the race ended with exit code $?"
}

# The baseline has two trials. In the final, the third is the challenger's, and then comes the
# current settings'.
command='./count; sleep {a}; echo {scene}'

export SIGNAL=TSTP
tune_with_pause 4 --passes 1 --current a=0.3 --try a=0.6 s -- sh -c "$command"
recommends a=0.3
reports 'a=0.3: suspended'
ran 5

export SIGNAL=STOP
tune_with_pause 3 --passes 1 --current a=0.5 --try a=0.2 s -- sh -c "$command"
recommends a=0.2
reports 'a=0.2: suspended'
ran 5

# The first trial spoils its output, and then either succeeds or won't end. Each of its processes
# holds the lock, so the next trial fails if one is left.
cat > render <<'END'
#!/bin/sh
exec 9> lock
flock -n 9 && [ -z "$(ls -A "$3")" ] || exit 1
echo "$2" > "$3/frame"
[ ! -e starts ] || exec sleep "$1"
echo noise | tee "$3/frame" > "$3/extra"
trap '' TERM
./count
[ "$2" = brief ] || setsid --wait sleep 60
END
chmod +x render
for scene in brief endless; do
  tune_with_pause 1 --passes 1 --current a=0.5 --try a=0 $scene -- ./render {a} {scene} {out}
  recommends a=0
done

# A pause in a check doesn't time it out, and leaves its trial standing.
tune_with_pause 3 --check-limit 2 --check './count; sleep 0.2' --passes 1 --current a=0.5 --try a=0 \
  s -- sh -c 'echo {a} >> trials; sleep {a}; echo {scene}'
recommends a=0
[ "$(paste -s -d , trials)" = 0.5,0.5,0,0.5 ] || fail "the trials were $(paste -s -d , trials)"
