#!/bin/sh
# Runs the README's example, which callers copy. It has to print what the README shows, and tell its
# user of trouble.
set -eu

mkdir -p tmp
folder=$(mktemp -d tmp/readme_XXXXXX)
trap 'rm -r "$folder"' EXIT
status=0

# Runs the example with one more line of code before its roster is made.
run_with() {
  awk -v line="$1" '
    is_inside && /^```/ { exit }
    is_inside && /var roster/ { print "  " line }
    is_inside { sub(/^import silo\//, "import "); print }
    /^```stet/ { is_inside = 1 }
  ' README.md > "$folder/main.stet"
  stet run "$folder/main.stet" > "$folder/printed"
}

# Expects that, of the lines printed in round $1, those that contain $2 are just $3.
expect_lines() {
  found=$(awk -v wanted="$1" -v word="$2" '
    /^Round / { round = $2 }
    round == wanted && index($0, word)
  ' "$folder/printed")
  if [ "$found" != "$3" ]; then
    printf 'Round %s should print "%s", but printed "%s".\n' "$1" "$3" "$found"
    status=1
  fi
}

run_with ''
awk 'is_inside && /^```/ { exit } is_inside { print } /^```text/ { is_inside = 1 }' README.md |
  diff - "$folder/printed" || status=1

# That's probe 2's serial number, with the lowest bit wrong.
run_with 'silo.schedule(0, :plug(Probe { serial: 0x22e53, temperature: Temperature { hundredths: 6000 } }))'
expect_lines 1 refused '0x22e53 is refused, since it failed its checksum'

# Whichever bits are damaged, every round that searches prints each number once.
run_with 'for place in 0..64 { silo.schedule(0, :plug(Probe { serial: 0x22e52 ^ (u64(1) << place) })) }'
each_number=$(for place in $(seq 0 63); do printf '%016x\n' $((0x22e52 ^ (1 << place))); done |
  LC_ALL=C sort | sed 's/^0*\(.*\)/0x\1 is refused, since it failed its checksum/')
expect_lines 1 refused "$each_number"
expect_lines 2 refused "$each_number"

# It prints every other kind of trouble that a report can hold too, and none in a healthy round.
run_with ''
expect_lines 1 refused ''
expect_lines 1 search ''
expect_lines 3 answer \
  "00000000002a-8b38: the probe didn't answer, or dropped out before it had finished"
expect_lines 4 lost '00000000002a-8b38 is lost'

# The first pass leaves this probe's branch for later, and ends at this tick.
run_with 'silo.schedule(203, :unplug(Serial(42).bits))'
expect_lines 1 search 'The search lost contact, so it may have missed probes'

run_with 'silo.schedule(0, :short(1001))'
expect_lines 1 search 'The search failed: the wire is shorted'

exit $status
