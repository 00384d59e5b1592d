#!/bin/sh
# Races a command that renders to a file of its own, and then hard-links that into the output. With
# some settings it also puts a file or a link in the place of the output folder.
set -eu
. "$(dirname "$0")/helpers.sh"

cat > render <<'END'
#!/bin/sh
if [ "$1" = wrong ]; then echo noise; else echo "picture of $2"; fi > cache
ln cache "$3/frame"
case $1 in
  usual) sleep 1 ;;
  file) rm -r "$3"; cp cache "$3" ;;
  link) mv "$3" "kept-$$"; ln -s "$PWD/kept-$$" "$3" ;;
esac
END
chmod +x render
race='--current mode=usual --try mode=wrong,file,link cave -- ./render {mode} {scene} {out}'

race_with() {
  tune 0 "$@" $race
  recommends mode=usual
  reports 'mode=wrong: rejected on cave: failed the output check: .*differ'
  reports 'mode=file: rejected .* the output folder is gone'
  reports 'mode=link: rejected .* the output folder is gone'
}

race_with
race_with --check 'cmp "$REFERENCE/frame" "$OUT/frame"'
