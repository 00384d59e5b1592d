#!/bin/sh
# Races a command whose frame is a symbolic link to the file that it really rendered.
set -eu
. "$(dirname "$0")/helpers.sh"

cat > render <<'END'
#!/bin/sh
case $1 in
  *outside) file=$PWD/cache ;;
  *) file=$3/take-1 ;;
esac
case $1 in
  wrong*) echo noise ;;
  quick) sleep 0.3; echo "picture of $2" ;;
  *) sleep 1; echo "picture of $2" ;;
esac > "$file"
ln -s "$file" "$3/frame"
echo done > "$3/log"
END
chmod +x render
command='./render {mode} {scene} {out}'

race_with() {
  tune 0 "$@" --passes 1 --current mode=usual --try mode=wrong,quick cave -- $command
  reports 'mode=wrong: rejected on cave: failed the output check: .*differ'
  recommends mode=quick

  tune 1 "$@" --current mode=outside --try mode=wrong-outside cave -- $command
  reports 'the current settings were rejected on cave: .* frame is a link that may leave'
}

race_with --check 'cmp "$REFERENCE/frame" "$OUT/frame"'
race_with

# A link to the scene itself leaves the folder too, and no check of the user's can pass it.
echo picture > s
cat > render <<'END'
if [ "$1" = 0.05 ]; then ln -s "$PWD/$2" "$3/frame"; else cp "$2" "$3/frame"; fi
sleep "$1"
END
tune 0 --check true --current a=0.3 --try a=0.05 s -- sh render {a} {scene} {out}
recommends a=0.3
reports 'may leave the output folder'
