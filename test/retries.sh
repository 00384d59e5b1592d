#!/bin/sh
# Races a real renderer that can't always get its licence.
set -eu
. "$(dirname "$0")/helpers.sh"

# at_starts NUMBERS LINE: writes a renderer that runs the line in those starts. It adds to its
# frame, so one that's left by an earlier attempt would fail the output check.
at_starts() {
  rm -f starts
  cat > render <<END
echo "\$1" >> starts
n=\$(wc -l < starts)
echo "\$2" >> "\$3/frame"
case \$n in $1) $2;; esac
sleep "\$1"
END
}

no_licence='echo "no licence at start $n" >&2; exit 75'
race='--passes 1 --current a=0.3 --try a=0.05 s -- sh render {a} {scene} {out}'

# The challenger's first attempt takes longer than the current settings.
at_starts 3 "sleep 0.4; $no_licence"
tune 0 --retries 1 $race
recommends a=0.05
reports 'a=0.05: retrying on s in 1s: exit code 75 (no licence at start 3)'

at_starts '3|4|5' "$no_licence"
tune 0 --retries 2 $race
recommends a=0.3
reports 'rejected .*no licence at start 5'

# The first trial of the baseline, and both sides of the final, each need one retry.
at_starts '1|4|6' "$no_licence"
tune 0 --retries 1 $race
recommends a=0.05
ran 7

# In each of these, a second attempt would win.
not_retried() {
  at_starts 3 "$1"
  report=$2
  shift 2
  tune 0 --retries 2 "$@" $race
  recommends a=0.3
  reports "$report"
  ran 3
}

not_retried 'sleep 5' 'cut off'
not_retried 'echo noise >> "$3/frame"' 'frame differs'
not_retried 'kill -KILL $$' 'killed by signal 9'
not_retried 'sh -c "kill -KILL \$\$"; exit' 'exit code 137'
not_retried 'exit 245' 'rejected on s: exit code 245'
not_retried 'python3 -c "held = b\"x\" * (100 << 20)"; exit 75' 'over the memory ceiling' \
  --memory 50M --slowdown 100
not_retried 'echo wrong > "$3/frame"; sleep 9 & exit 0' 'failed the output check' --slowdown 100
not_retried 'trap "exit 75" TERM; sleep 9 & wait' 'cut off'

# In these, a helper outlasts the challenger's time limit.
at_starts 3 'sleep 9 & exit 75'
tune 0 --retries 1 $race
recommends a=0.05
reports 'a=0.05: retrying on s in 1s: exit code 75'

not_retried 'sleep 9 & exit 245' 'rejected on s: exit code 245'
not_retried 'sleep 9 & kill -KILL $$' 'killed by signal 9'

# Exit code 255 in the baseline is retried, and so is the challenger's right frame with a helper left.
at_starts '1|4' '[ $n = 4 ] || exit 255; sleep 9 & exit 0'
tune 0 --retries 1 --slowdown 100 $race
recommends a=0.05
reports 'a=0.3: retrying on s in 1s: exit code 255'
reports 'a=0.05: retrying on s in 1s: left processes running'

# The budget is spent in a wait. The next run needs one or both of its retries.
at_starts '3|4|5' "$no_licence"
tune 3 --record r --budget 2 --retries 2 $race
recommends ''
reports budget

tune 2 --record r --retries 3 $race
recommends ''
reports 'different race'

tune 0 --record r --retries 2 $race
recommends a=0.05
reports resuming

# An exit with 0 whose helper outlasts the limit is a cutoff, so it isn't retried.
cat > render <<'END'
echo "$2" > "$3/frame"
if [ "$1" = 0.05 ] && mkdir once; then sleep 9 & exit 0; fi
sleep "$1"
END
tune 0 --retries 1 --slowdown 2 --passes 1 --current a=0.25 --try a=0.05 \
  s -- sh render {a} {scene} {out}
recommends a=0.25
reports 'cut off'

tune 2 --retries 11 $race
recommends ''
reports --retries
