#!/bin/sh
# Carries races on from their records, after a budget and after a failure.
set -eu
. "$(dirname "$0")/helpers.sh"

command='sh render {a} {scene} {out}'

# The third start outlasts the budget. With that one run again, the race has seven.
cat > render <<'END'
echo "$1" >> log
n=$(wc -l < log)
[ "$n" -le 7 ] || exit 9
echo "$2 $3" >> "$3/frame"
[ "$n" -ne 3 ] || sleep 8
sleep "$1"
END
race="--passes 1 --slowdown 30 --current a=0.3 --try a=0.15,0.05 s -- $command"

tune 3 --record r --budget 2 $race
recommends ''
reports budget

tune 2 --record r --margin 5 $race
recommends ''
reports 'different race: --margin'

# Each output has its own path in it, which doesn't depend on how the folder is spelled.
ln -s r link
tune 0 --record "$PWD/link/" --margin 2 $race
recommends a=0.05
reports 'resuming, with 2 '

tune 0 --record r --budget 1 $race
recommends a=0.05

# The fourth start fails, after the challenger's half of the pass. From then on it's slow.
rm -r r log
cat > render <<'END'
echo "$1" >> log
echo "$2" > "$3/frame"
case "$(wc -l < log) $1" in
  "1 0.3" | "2 0.3" | "3 0.05" | "6 0.3") sleep "$1";;
  "4 0.3") echo "no licence" >&2; exit 1;;
  "5 0.05") sleep 0.6;;
  *) exit 9;;
esac
END
race="--passes 1 --current a=0.3 --try a=0.05 s -- $command"

tune 1 --record r $race
recommends ''
reports 'no licence'

mv r/reference-0 aside
tune 1 --record r $race
reports damaged
mv aside r/reference-0

# A link in the table's place isn't followed.
ln -sf racetune.journal r/trials.csv
tune 0 --record r $race
recommends a=0.3
reports resuming

mv r moved
tune 0 --record moved $race
recommends a=0.3

mkdir r
printf 'noise\nnoise\n' > r/racetune.journal
tune 1 --record r --current a=0.3 --try a=0.05 s -- sh -c 'sleep {a}; echo {scene}'
recommends ''
reports damaged

mkdir -p shots/out
echo mine > shots/out/frame
ln -s nowhere dangling
for place in shots shots/out/frame dangling; do
  tune 2 --record $place $race
  recommends ''
  reports 'not a record'
  [ "$(ls -A shots) $(cat shots/out/frame)" = 'out mine' ] || fail "$place was changed"
done

tune 2 --budget 60 $race
recommends ''
reports --record
