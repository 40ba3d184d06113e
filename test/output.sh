#!/bin/bash
# Tries $PROGRAM with the links, redirections and descriptors that can lead to a file. A simulated
# machine doesn't have them all.
set -eu

failed=0
report() {
  echo "$1"
  failed=1
}

# The first line is blank, so that a shell can read it and leave the same samples.
printf '\nmain;parse 3\nmain;render 1\n' > original
printf 'main;parse 3\nmain;render 5\n' > other
flamediff() { "$PROGRAM" "$@"; }

# Runs flamediff with the operands in $1 and the output $3, inside the command in $2.
run() {
  rm -f profile soft hard
  cp original profile
  ln -s profile soft
  ln profile hard
  command=${2/RUN/flamediff $1 -o $3}
  code=0
  eval "$command" > out 2> err || code=$?
  cmp -s profile original || report "$command: the profile was replaced"
}

# However a profile is read, -o can't replace it, and can still replace another file.
while IFS='|' read -r input context; do
  for operands in "$input other" "other $input"; do
    for output in profile ./profile '"$PWD/profile"' soft hard; do
      run "$operands" "$context" "$output"
      [ "$code" = 2 ] && grep -q 'would replace a profile' err || report "$command: not refused"
    done

    echo old > graph.svg
    run "$operands" "$context" graph.svg
    [ "$code" = 0 ] && grep -q '</svg>' graph.svg || report "$command: not saved"
  done
done <<'WAYS'
profile|RUN
soft|RUN
hard|RUN
/dev/stdin|RUN < profile
/dev/fd/3|RUN 3< profile
-|RUN < profile
-|RUN < soft
-|RUN <> profile
-|{ read -r; RUN; } < profile
WAYS

# Wherever the picture is sent, it arrives with nothing else in it. The ranking is printed whenever
# standard output is free for it.
flamediff original other > picture
flamediff original other -o graph.svg > ranking
: > nothing
ln -s /dev/stdout to_stdout
while IFS=: read -r expected_out context output; do
  rm -f got
  run 'original other' "$context" "$output"
  [ "$code" = 0 ] && cmp -s got picture || report "$command: the picture isn't as it was drawn"
  cmp -s out "$expected_out" || report "$command: expected it to print $expected_out"
done <<'WAYS'
ranking:RUN:got
ranking:RUN 2> got:/dev/stderr
ranking:RUN 3> got:/dev/fd/3
ranking:{ RUN 3>&1 >&4 | cat > got; } 4>&1:/dev/fd/3
nothing:RUN > got:got
nothing:RUN > got:/dev/stdout
nothing:RUN > got:/dev/fd/1
nothing:RUN > got:to_stdout
nothing:RUN > got 2>&1:/dev/stderr
nothing:RUN > got 3>&1:/dev/fd/3
nothing:RUN | cat > got:/dev/stdout
nothing:RUN | cat > got:to_stdout
nothing:RUN 3>&1 | cat > got:/dev/fd/3
WAYS

# The exit code says whether it was a profile or the output that couldn't be used.
ln -s loop loop
for bad in loop loop/file missing/file other/file . "$(printf 'x%.0s' {1..300})"; do
  run 'original other' RUN "$bad"
  [ "$code" = 3 ] || report "$command: expected exit code 3, but got $code"
  for operands in "$bad other" "other $bad"; do
    run "$operands" RUN graph.svg
    [ "$code" = 2 ] || report "$command: expected exit code 2, but got $code"
  done
done

exit "$failed"
