#!/bin/sh
# Runs the README's example, which callers copy, and checks that it tells its user of trouble.
set -eu

mkdir -p tmp
folder=$(mktemp -d tmp/readme_XXXXXX)
trap 'rm -r "$folder"' EXIT

# Runs the example with one more line of code before its roster is made.
run_with() {
  awk -v line="$1" '
    is_inside && /^```/ { exit }
    is_inside && /var roster/ { print "  " line }
    is_inside { sub(/^import silo\//, "import "); print }
    /^```stet/ { is_inside = 1 }
  ' README.md > "$folder/main.stet"
  stet run "$folder/main.stet" > "$folder/printed"
}

# Expects that, of the lines printed in round $1, those that contain $2 are just $3.
expect_lines() {
  found=$(awk -v wanted="$1" -v word="$2" '
    /^Round / { round = $2 }
    round == wanted && index($0, word)
  ' "$folder/printed")
  if [ "$found" != "$3" ]; then
    printf 'Round %s should print "%s", but printed "%s".\n' "$1" "$3" "$found"
    exit 1
  fi
}

# That's probe 2's serial number, with the lowest bit wrong.
run_with 'silo.schedule(0, :plug(Probe { serial: 0x22e53, temperature: Temperature { hundredths: 6000 } }))'
expect_lines 1 refused '0x22e53 is refused, since it failed its checksum'
