#!/bin/sh
# Races a large field, and then compares outputs that are far larger than the tuner's memory.
set -eu
. "$(dirname "$0")/helpers.sh"

values=$(seq -s , 100)
tune 0 --candidates 1000 --slowdown 100000 --memory 1G \
  --current a=1 --try a="$values" --current b=1 --try b="$values" \
  $(seq 100) -- sh -c 'echo {scene} # {a} {b}'
reports 'Round 1: 1000 candidates on 2 scenes'
reports 'Round 10: 2 candidates on 100 scenes'

export STET_MEMORY=64M
tune 0 --slowdown 100000 --current end=good --try end=evil \
  200M -- sh -c 'truncate -s {scene} "$0/frame"; echo {end} >> "$0/frame"' {out}
recommends end=good
reports 'end=evil: rejected on 200M: failed the output check: frame differs'
