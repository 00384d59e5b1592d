#!/bin/sh
# Races, from a terminal, commands that use it.
set -eu
. "$(dirname "$0")/helpers.sh"

cat > in_terminal <<'END'
#!/usr/bin/env python3
# Runs the tuner with a controlling terminal, and kills it if it hangs.
import os, subprocess, sys
keyboard, terminal = os.openpty()
sys.exit(subprocess.run([os.environ["TUNER"]] + sys.argv[1:], timeout=30, start_new_session=True,
                        preexec_fn=lambda: os.open(os.ttyname(terminal), os.O_RDWR)).returncode)
END
chmod +x in_terminal
export TUNER="$PROGRAM"
PROGRAM=./in_terminal

echo 'eval "$STEP"; sleep "$1"; echo "$2"' > render
race='--passes 1 --current a=0.5 --try a=0 s -- sh render {a} {scene}'

export STEP='stty -echo < /dev/tty'
tune 1 $race
reports 'the current settings were rejected on s: stuck at the terminal'
