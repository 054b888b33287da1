# What the scripts share. Each check sets `status` to 1 if it fails.
set -e
status=0

# This is inside the package, so that a program which is written there can import it.
mkdir -p tmp
work=$(mktemp -d tmp/script.XXXXXX)
trap 'rm -r "$work"' EXIT

skip_unless_linux() {
  if [ ! -r /proc/self/status ]; then
    echo "only Linux gives a process's size in /proc" > "$SKIP_FILE"
    exit 0
  fi
}

# Takes the names of programs in tests/programs, and builds each as $work/NAME.
build() {
  for name in "$@"; do stet build "tests/programs/$name.stet" -o "$work/$name"; done
}

# Takes a name, and a file whose lines have fields such as `name=12`. Prints that field's values.
field() { tr ' ' '\n' < "$2" | sed -n "s/^$1=//p"; }

# Takes a game in trimmed_yards.stet, and how many MB its yard may hold. `stet eval --cost` counts a
# list's spare room too.
check_held() {
  ballast=600000000
  stet eval tests/programs/trimmed_yards.stet --cost --for 5m "hold_with_ballast($1(), $ballast)" \
    > "$work/cost"
  awk -v name="$1" -v limit="$2" -v ballast="$ballast" '
    /=> ok/ { is_ok = 1 }
    sub(/ bytes of heap at most/, "") { held = $NF - ballast }
    END {
      printf "%s: the yard holds %d bytes\n", name, held
      exit !is_ok || held <= 0 || held > limit * 1000000
    }' "$work/cost" || { cat "$work/cost"; status=1; }
}
