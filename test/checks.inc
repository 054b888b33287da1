# What the scripts about `trim` share. Each check sets `status` to 1 if it fails.
work=$(mktemp -d)
trap 'rm -r "$work"' EXIT
ballast=600000000
status=0

# Takes a game in trimmed_yards.stet, and a limit in MB. `stet eval --cost` counts a list's spare room
# too.
check_held() {
  stet eval test/programs/trimmed_yards.stet --cost --for 5m "hold_with_ballast($1(), $ballast)" \
    > "$work/cost"
  awk -v name="$1" -v limit="$2" -v ballast="$ballast" '
    /=> ok/ { is_ok = 1 }
    sub(/ bytes of heap at most/, "") { held = $NF - ballast }
    END {
      printf "%s: the yard holds %d bytes\n", name, held
      exit !is_ok || held <= 0 || held > limit * 1000000
    }' "$work/cost" || { cat "$work/cost"; status=1; }
}

# Takes a program and the number of steps to expect, none of which may take over 1 ms. A step's time
# is its best of five runs, which leaves out the machine's interruptions.
check_steps() {
  stet build "$1" -o "$work/program"
  for run in 1 2 3 4 5; do "$work/program" > "$work/times.$run"; done
  paste "$work"/times.* | awk -v steps="$2" '
    {
      best = $1
      for (run = 2; run <= NF; run++) if ($run < best) best = $run
      if (best > longest) { longest = best; at = NR }
    }
    END {
      printf "the longest of %d steps was step %d, at %d us\n", NR, at, longest
      exit NR != steps || longest > 1000
    }' || status=1
}
