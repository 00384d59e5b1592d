#!/bin/sh
# Races a command and a check that change folder, with a relative TMPDIR.
set -eu
. "$(dirname "$0")/helpers.sh"

mkdir sub
export TMPDIR=work
command='cd sub; sleep {a}; echo {scene} > {out}/f'

tune 0 --current a=0.3 --try a=0.05 s -- sh -c "$command"
recommends a=0.05

tune 0 --check 'cd sub; cmp "$REFERENCE/f" "$OUT/f"' --passes 1 --current a=0.3 --try a=0.05 \
  s -- sh -c "$command"
recommends a=0.05

# A link that's made from {out} is known to lead into it, however TMPDIR is spelled.
export TMPDIR=sub/../work
tune 0 --passes 1 --current a=0.3 --try a=0.05 s -- sh -c "$command; ln -s {out}/f {out}/latest"
recommends a=0.05
