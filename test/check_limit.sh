#!/bin/sh
# Races with a check that hangs.
set -eu
. "$(dirname "$0")/helpers.sh"

command='sleep {a}; echo {scene}; [ {a} != 0.01 ] || echo bad'

# Each process of a check holds the lock, so the next check fails if one is left.
compare='exec 9> lock; flock -n 9 || exit 1; cmp -s "$REFERENCE/stdout" "$OUT/stdout" && exit 0'

for hang in 'sleep 30' 'trap "exit 0" TERM; sleep 30 & wait' 'trap "" TERM; setsid sleep 30 & wait'
do
  tune 0 --check-limit 1 --check "$compare; $hang" --passes 1 --current a=0.4 --try a=0.01,0.1 \
    s -- sh -c "$command"
  recommends a=0.1
  reports 'a=0.01: rejected on s: failed the output check: timed out'
done

tune 1 --check-limit 1 --check 'sleep 30' --current a=0.4 --try a=0.1 s -- sh -c "$command"
recommends ''
reports 'the current settings were rejected on s: failed the output check: timed out'

# Together these checks take longer than one's limit, and than the challenger's.
tune 0 --check-limit 2 --check 'if grep -q 0.05 "$OUT/stdout"; then sleep 1.2; fi' --passes 1 \
  --current a=0.4 --try a=0.05 s1 s2 -- sh -c 'sleep {a}; echo {scene} {a}'
recommends a=0.05
