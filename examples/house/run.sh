#!/bin/sh
# Lays every floor of a house with three sets of tiles. This is the load that the program is tuned on.
#     PROGRAM=tmp/floor-tiles sh examples/house/run.sh
set -eu
house=$(dirname "$0")

for tiles in "-c 3x6" "-t 3x3 -c 3x6" "-t 2x2 -t 4x4 -c 2x4 -c 4x6"; do
  for room in cloakroom bathroom hallway l-hallway kitchen; do
    "$PROGRAM" "$house/$room.txt" $tiles
  done
  "$PROGRAM" "$house/bathroom.txt" $tiles --memory 512M
done
