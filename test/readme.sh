#!/bin/sh
# Runs README.md's examples, and checks what they print. Inside the package, it has a shorter name.
. test/checks.inc
sed 's|^import game/railyard|import railyard|' README.md | awk -v work="$work" '
  /^```$/ { file = "" }
  file { print > file }
  /^```stet$/ { file = work "/example" ++count ".stet" }'

for example in "$work"/example*.stet; do stet run "$example"; done > "$work/printed"
diff - "$work/printed" <<END
leaving the hall
the room is still there: false
remembered: true
free row 42
forgotten: true
END
