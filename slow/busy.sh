#!/bin/sh
# Times the built program, $PROGRAM, on a busy poster like README.md's, and then with a nudge for
# every ink, with a gain and a mesh, and with all three. It writes 933 MB, so run it in an empty
# folder with that much room.
set -eu

awk '
function between(low, high) { return low + (high - low) * rand() }

function color(  ink, text) {
  for (ink = 0; ink < 6; ink++) {
    text = text " i" ink " " (rand() < 0.33 ? 100 * (rand() < 0.5) : between(0, 100)) "%"
  }
  return text
}

function gradient(x, y, radius,  stop, last) {
  if (rand() < 0.5) print "radial " x "," y " " radius
  else print "linear " x - radius "," y - radius * rand() " " x + radius "," y + radius * rand()
  last = int(between(1, 6))
  for (stop = 0; stop <= last; stop++) print "stop " 100 * stop / last "%" color()
}

function outline(x, y, radius, corners,  corner, angle, reach) {
  printf "polygon"
  for (corner = 0; corner < corners; corner++) {
    angle = 6.2832 * corner / corners
    reach = radius * (0.8 + 0.15 * sin(5 * angle) + 0.02 * rand())
    printf " %f,%f", x + reach * cos(angle), y + reach * sin(angle)
  }
  print ""
}

BEGIN {
  srand(1)
  split("round diamond line", dots)
  print "sheet 24 x 36 in at 1200 dpi"
  for (ink = 0; ink < 6; ink++) print "ink i" ink " lpi " 35 + 4 * ink " dot " dots[1 + ink % 3]
  print "rectangle 0.25,0.25 23.75,35.75"
  gradient(12, 18, 20)
  for (shape = 0; shape < 2030; shape++) {
    is_large = shape < 30
    x = between(0, 24); y = between(0, 36); radius = is_large ? between(2, 7) : between(0.1, 0.5)
    if (is_large && shape % 2) print "circle " x "," y " " radius
    else outline(x, y, radius, is_large ? 1000 : int(between(20, 100)))
    if (is_large || shape % 4 == 0) gradient(x, y, radius)
    else print "flat" color()
    if (is_large && shape % 3 == 0) print "overprint"
  }
}' > plain

cp plain gain_mesh
for ink in 0 1 2 3 4 5; do
  printf 'gain i%s 25%% as 40%%  50%% as 70%%  75%% as 90%%\nmesh i%s 8%% to 90%%\n' $ink $ink >> gain_mesh
done

printf 'nudge i%s %s%% %s\n' 0 5 darker 1 2.5 lighter 2 20 darker 3 20 lighter 4 50 darker 5 50 lighter \
  > nudges
cat plain nudges > nudged
cat gain_mesh nudges > both

for design in plain nudged gain_mesh both; do
  start=$(date +%s%N)
  timeout 10 "$PROGRAM" $design sheets > /dev/null
  echo "$design: $(( ($(date +%s%N) - start) / 1000000 )) ms"
  rm -r sheets
done
