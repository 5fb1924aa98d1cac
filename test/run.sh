#!/bin/sh
# Tries the built program, $PROGRAM, on real files. It runs in an empty folder.
set -eu

printf 'sheet 1 x 1 in at 100 dpi\nink red\ncircle 0.5,0.5 0.4\nflat red 50%%\n' > design
"$PROGRAM" design sheets > printed
grep -qxF 'red.png: 100 x 100 pixels, 45 lpi at 22.5 degrees, round dots' printed
[ "$(ls -A sheets)" = red.png ]

# A mistake leaves the last sheet as it was.
cp sheets/red.png before.png
echo 'flat red 60%' >> design
code=0
"$PROGRAM" design sheets 2> errors || code=$?
[ "$code" = 1 ]
grep -qF 'line 5:' errors
cmp before.png sheets/red.png

# Two runs at once, by different paths, leave one run's nine sheets.
for tone in 30 60; do
  {
    echo 'sheet 4 x 4 in at 600 dpi'
    seq 9 | sed 's/^/ink /'
    echo 'rectangle 0,0 4,4'
    echo flat $(seq 9 | sed "s/$/ $tone%/")
  } > flat$tone
  "$PROGRAM" flat$tone alone$tone > printed
done
mkdir both
ln -s both link
for try in $(seq 20); do
  "$PROGRAM" flat30 both > /dev/null &
  "$PROGRAM" flat60 link > /dev/null
  wait $!
  diff -r both alone30 > /dev/null || diff -r both alone60
done

# A killed run holds up no other, and the next clears its unfinished sheets, whatever their inks. A
# file whose name isn't UTF-8 is no obstacle.
printf 'sheet 24 x 36 in at 1200 dpi\nink %0251d\nink blue\n' 0 > design
mkdir stopped
"$PROGRAM" design stopped &
for try in $(seq 1000); do
  if ls -A stopped | grep -q blue; then break; fi
  sleep 0.01
done
kill -KILL $! || true
wait $! 2> /dev/null || true
touch "stopped/$(printf 'caf\351')"
timeout 20 "$PROGRAM" flat30 stopped > printed
[ "$(ls -A stopped)" = "$(ls stopped)" ]

# The widest sheet and the tallest, each with shapes that reach as far off it as they may.
for size in '4194304 x 2' '2 x 4194304'; do
  cat > design <<END
sheet $size px at 50000000 dpi
ink red lpi 25000000
ink blue lpi 1000000 dot line
gain blue 50% as 70%
mesh blue 30% to 70%
ink gold lpi 1000000
nudge gold 50% darker
circle 4194304,-4194304 4194304
  radial -4194304,4194304 1
  stop 0%
  stop 100% red 50% gold 50%
polygon -4194304,-4194304 4194304,0 4194304,4194304 0,4194304
  linear -4194304,-4194304 4194304,4194304
  stop 0% red 100% gold 100%
  stop 100%
END
  "$PROGRAM" design sheets > printed
  grep -qF "red.png: $size pixels" printed
done

# The most inks, each with a nudge, a mesh and the most pairs that a gain can have.
pairs=$(seq 0 1000 | sed 's/.*/&e-1% as &e-1%/' | tr '\n' ' ')
{
  echo 'sheet 40 x 40 px at 600 dpi'
  for ink in $(seq 900); do
    printf 'ink %s\ngain %s %s\nmesh %s 8%% to 90%%\n' "$ink" "$ink" "$pairs" "$ink"
    echo "nudge $ink 50% lighter"
  done
} > design
timeout 60 "$PROGRAM" design many > printed
[ "$(grep -c ', nudged 50% lighter, corrected for gain, held from 8% to 90%$' printed)" = 900 ]

# Far too many inks are refused as soon as they've been read.
{
  echo 'sheet 1 x 1 in at 100 dpi'
  seq 200000 | sed 's/^/ink /'
} > design
code=0
timeout 20 "$PROGRAM" design sheets 2> errors || code=$?
[ "$code" = 1 ]
grep -qF 'line 902: every angle is taken' errors
