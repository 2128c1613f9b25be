#!/bin/sh
# Measures the built program's peak memory, and fails if that's over the limit that it was given.
# The figures depend on the machine, so this is run by hand. It needs GNU time.
#     PROGRAM=tmp/floor-tiles sh slow/memory.sh
set -eu

output=$(mktemp)
trap 'rm "$output"' EXIT

# Takes the verdict to expect, the limit in kilobytes, the room's height and width, and the tiles.
measure() {
  verdict=$1 limit=$2 height=$3 width=$4
  shift 4
  peak=$(
    yes "$(printf "%${width}s" | tr ' ' .)" | head -n "$height" |
      env time -f %M "$PROGRAM" --memory "${limit}K" "$@" 2>&1 > "$output"
  )
  echo "$height by $width with $1 $2: ${peak}K of ${limit}K"
  [ "$peak" -le "$limit" ] || { echo "that's over the limit"; exit 1; }
  grep -q "$verdict" "$output" || { echo "expected '$verdict'"; exit 1; }
}

# Only a limit that's a tier can be filled. These fill the search's share, with an edge of one word, two and four.
for limit in 8192 16384 65536; do measure 'best found' "$limit" 20 20 -c 2x2; done
for limit in 65536 262144; do measure 'best found' "$limit" 24 24 -c 2x2; done
measure 'best found' 16384 44 44 -c 2x2

# The most pieces, the most shapes and the longest command line.
measure 'fewest cuts' 65536 47513 1 -t 1x1
measure 'fewest cuts' 12288 150 32 -c 31x127
measure 'best found' 12288 150 32 -c 15x127
too_long=$(for long in $(seq 25 127); do seq -f "-t %gx$long" "$long"; done)
for limit in 17408 65536; do measure 'best found' "$limit" 24 24 -c 2x2 $too_long; done

# The heap grows by pages of 2M, and these leave the least over.
for limit in 16384 65536 262144; do
  measure 'best found' "$limit" 22 22 -c 2x2 -t 17x21
done
measure 'best found' 65536 22 22 -c 2x2 -t 17x21 $too_long

# With flaws, several searches run in turn, and the cut list is longer.
for limit in 8192 16384 65536; do
  measure 'best found' "$limit" 22 22 --min-strip 2 -c 2x2 -t 17x21
  measure 'best found' "$limit" 24 24 --hide-cuts --min-strip 2 -c 2x2
done
measure 'fewest flaws' 65536 47513 1 --hide-cuts --min-strip 127 -c 2x2
measure 'best found' 12288 150 32 --hide-cuts --min-strip 127 -c 15x127

# With offcuts. In the first, every other line of the cut list names one.
measure 'fewest flaws' 65536 47513 1 --offcuts --hide-cuts --min-strip 127 -c 2x2
measure 'best found' 65536 24 24 --offcuts --hide-cuts --min-strip 2 -c 2x2
