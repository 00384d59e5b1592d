#!/bin/sh
# Races a setting whose values are names that aren't all UTF-8.
set -eu
. "$(dirname "$0")/helpers.sh"

quick=$(printf 'caf\351-caf\303\251')
echo 0.5 > usual
echo 0 > "$quick"
tune 0 --passes 1 --current profile=usual --try profile="$quick" \
  cave -- sh -c 'sleep "$(cat "$0")" && echo {scene}' {profile}
recommends "profile=$quick"

for run in first again; do
  tune 0 --record r --passes 1 --current profile=usual --try profile="$quick" \
    cave -- sh -c 'sleep "$(cat "$0")" && echo {scene}' {profile}
  recommends "profile=$quick"
  LC_ALL=C grep -qF "final 1,cave,$quick,finished" r/trials.csv || fail "the table differs"
done
