#!/bin/sh
# Races, from a terminal, commands that use it.
set -eu
. "$(dirname "$0")/helpers.sh"

# These scripts may have no terminal, so each run of the tuner gets a new one, where nobody types.
cat > in_terminal <<'END'
#!/usr/bin/env python3
# Runs the tuner with a controlling terminal, and kills it if it hangs.
import os, subprocess, sys
keyboard, terminal = os.openpty()
sys.exit(subprocess.run(sys.argv[1:], timeout=30, start_new_session=True,
                        preexec_fn=lambda: os.open(os.ttyname(terminal), os.O_RDWR)).returncode)
END
chmod +x in_terminal
launcher=./in_terminal

echo 'eval "$STEP"; sleep "$1"; echo "$2"' > render
race='--passes 1 --current a=0.5 --try a=0 s -- sh render {a} {scene}'

# Linux stops the whole trial, or only a part of it, or leaves it waiting for a key.
export STEP
for use in 'stty -echo < /dev/tty' 'read key < /dev/tty' 'bash --norc -ic true' \
  'timeout 60 head -1 /dev/tty' 'trap : TTOU; stty -echo < /dev/tty' \
  'python3 -c "import select; select.select([open(\"/dev/tty\")], [], [])"'
do
  STEP=$use
  tune 1 $race
  reports 'the current settings were rejected on s: stuck at the terminal'

  STEP=
  tune 1 --check "$use" $race
  reports 'failed the output check: stuck at the terminal'
done

# It's a failure like any other, even with a time limit of under a second.
STEP='[ "$1" != 0 ] || ! mkdir once || read key < /dev/tty'
tune 0 --retries 1 --slowdown 1 $race
recommends a=0
reports 'a=0: retrying on s in 1s: stuck at the terminal'

# Writing to the terminal is fine, and so is a pause of the command's own.
STEP='exec 3> /dev/tty; echo hello >&3
if mkdir paused; then (sleep 4; kill -CONT $$) & kill -STOP $$; fi'
tune 0 $race
recommends a=0

# This one may be waiting for a key, or only writing.
STEP='if mkdir opened; then sleep 5 <> /dev/tty; fi'
tune 0 $race
recommends a=0
reports 'has the terminal open'
