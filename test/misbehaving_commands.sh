#!/bin/sh
# Races commands that crash, hang, leave processes or can't be started, and signals the tuner in the
# middle of one.
set -eu
. "$(dirname "$0")/helpers.sh"

# Every process of a trial holds the lock, so a trial that can't get it overlaps an earlier one.
cat > render <<'END'
#!/bin/sh
exec 9> lock
flock -n 9 || touch overlapped
echo "$2" > "$3/frame"
case $1 in
  usual) sleep 1 ;;
  quick) sleep 0.1 ;;
  wrong) echo garbage > "$3/frame" ;;
  lazy) rm -r "$3" ;;
  crash) kill -KILL $$ ;;
  polite) trap 'exit 0' TERM; sleep 60 & wait ;;
  stubborn) trap '' TERM; setsid sleep 60 & touch started; wait ;;
  daemon) setsid sleep 60 & ;;
esac
END
chmod +x render
command='./render {mode} {scene} {out}'

tune 0 --current mode=usual --try mode=quick,wrong,lazy,crash,polite,stubborn,daemon \
  'a scene' -- $command
recommends mode=quick
reports 'mode=wrong: rejected on a scene: failed the output check: frame differs'
reports 'mode=lazy: rejected .* the output folder is gone'
reports 'mode=crash: rejected .* killed by signal 9'
reports 'mode=polite: cut off'
reports 'mode=stubborn: cut off'
reports 'mode=daemon: rejected .* left processes running'
[ ! -e overlapped ] || fail "two trials overlapped"

tune 0 --current mode=quick --try mode=usual cave -- $command
recommends mode=quick

tune 1 --current mode=quick --try mode=usual cave -- ./missing {mode} {scene}
recommends ''
reports "couldn't start ./missing"

# A command that never started isn't quoted as saying what the one before it did.
tune 0 --current shell=sh --try shell=./missing cave -- {shell} -c 'echo {scene}; echo noise >&2'
reports "couldn't start ./missing: no such file or folder$"

# A signal ends the trial that's running. SIGKILL comes last, since it leaves the files behind.
for signal in 15 9; do
  rm -f started
  "$PROGRAM" --current mode=stubborn --try mode=quick cave -- $command > out 2> err &
  tuner=$!
  timeout 20 sh -c 'until [ -e started ]; do sleep 0.05; done'
  kill -$signal $tuner
  code=0
  wait $tuner || code=$?
  [ $code = $((128 + signal)) ] || fail "signal $signal gave exit code $code"
  recommends ''
  flock -w 10 lock true || fail "a trial outlived the tuner"
  [ $signal = 9 ] || [ -z "$(ls -A work)" ] || fail "temporary files were left behind"
done
