#!/bin/sh
# Races a command whose output is never the same twice, so it needs a check of the user's.
set -eu
. "$(dirname "$0")/helpers.sh"

cat > render <<'END'
#!/bin/sh
sleep "$1"
if [ "$1" = 0 ]; then echo noise; else echo "picture of $2"; fi > "$3/frame"
echo $$ > "$3/stamp"
END
chmod +x render
race='--current delay=0.5 --try delay=0,0.05 cave city -- ./render {delay} {scene} {out}'

tune 1 $race
reports 'the current settings were rejected on cave: failed the output check: stamp differs'

tune 0 --check 'cmp "$REFERENCE/frame" "$OUT/frame"' $race
recommends delay=0.05
reports 'delay=0: rejected on cave: failed the output check: exit code 1 (.*differ'

tune 1 --check 'test "$SCENE" != city' $race
reports 'the current settings were rejected on city'

# This frame grows with each start.
cat > render <<'END'
echo "$1" >> starts
cp starts "$3/frame"
END
tune 1 --current a=1 --try a=2 s -- sh render {a} {scene} {out}
recommends ''
reports 'frame differs'
