#!/bin/sh
# Races real commands through the rounds and the final, and checks who wins.
set -eu
. "$(dirname "$0")/helpers.sh"

# Two settings are tuned together, and are printed in the order of --current.
tune 0 --passes 1 --current b=0.3 --current a=0.3 --try a=0.02 --try b=0.02 \
  s -- sh -c 'sleep {a}; sleep {b}; echo {scene}'
recommends "$(printf 'b=0.02\na=0.02')"
reports 'Round 2'

# The challenger is faster, but not by the margin.
tune 0 --margin 80 --current a=0.4 --try a=0.2 s -- sh -c 'sleep {a}; echo {scene}'
recommends a=0.4
reports margin

# The runner-up wins, since the fastest is wrong on the last scene.
tune 0 --passes 1 --current a=0.3 --try a=0.01,0.1 \
  s1 s2 s3 -- sh -c 'sleep {a}; echo {scene}; [ {a}{scene} != 0.01s3 ] || echo bad'
recommends a=0.1
reports 'rejected on s3'

# The challenger wins the first pass, and loses the second.
cat > render <<'END'
echo "$2" > "$3/frame"
if [ "$1" = 0.05 ] && ! mkdir once; then sleep 0.6; fi
sleep "$1"
END
tune 0 --slowdown 10 --current a=0.3 --try a=0.05 s -- sh render {a} {scene} {out}
recommends a=0.3
reports 'pass 2 of 3'
