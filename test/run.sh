#!/bin/sh
# Tries what the simulated machine can't: real processes, signals and kernel locks.
# It runs the built program, $PROGRAM, in an empty folder.
set -eu

started=""
trap 'kill -KILL $started 2> /dev/null || true' EXIT

# Waits up to 30 seconds for a file to have some text in it.
await() {
  for _ in $(seq 600); do
    if grep -qF -- "$2" "$1" 2> /dev/null; then return; fi
    sleep 0.05
  done
  echo "expected '$2' in $1, but got: $(cat "$1")"
  exit 1
}

# Starts a teller who reads answers from the pipe NAME.in and prints to NAME.out.
join() {
  mkfifo "$1.in"
  "$PROGRAM" tell count --as "$1" <> "$1.in" >> "$1.out" 2>&1 &
  started="$started $!"
}

printf 'Ann\nAnn > Bo\nBo > Cy\n-\n' > east
printf 'Ann\nBo > Cy\nCy > Ann\nCy\n' > west
"$PROGRAM" open count --cast 8 -c Ann -c Bo -c Cy east west

join Pat && pat=$!
await Pat.out 'Round 1, bundle east'
join Sam && sam=$!
await Sam.out 'Round 1, bundle west'
join Lee && lee=$!
await Lee.out 'Waiting for other tellers'

# A teller who is killed loses their bundle to the one who is waiting.
kill -KILL "$pat"
await Lee.out 'Round 1, bundle east'

# One who is only suspended keeps it until it's reassigned, and their late answer doesn't count.
kill -STOP "$sam"
"$PROGRAM" status count | grep -q 'being counted by Sam'
"$PROGRAM" reassign count west
printf 'y\ny\n' > Lee.in
await Lee.out 'Bo and Cy are tied'
kill -CONT "$sam"
echo y > Sam.in
await Sam.out 'Not counted: the claim is from an earlier round.'

# The chair drops the wrong candidate, and takes that back while both tellers are at a prompt.
"$PROGRAM" decide count --drop Cy
await Sam.out 'Round 2, bundle'
await Lee.out 'Round 2, bundle'
"$PROGRAM" undecide count
for teller in Sam Lee; do
  echo y > "$teller.in"
  await "$teller.out" 'Not counted: the tally has been set aside.'
  : > "$teller.out"
done

"$PROGRAM" decide count --drop Bo
await Sam.out 'Round 2, bundle'
await Lee.out 'Round 2, bundle'
echo y > Sam.in
echo y > Lee.in
wait "$sam"
wait "$lee"
started=""

"$PROGRAM" sheet count > sheet
await sheet "$(sha256sum east | cut -d' ' -f1)"
await sheet 'Bundle east: Pat left without posting.'
await sheet 'Bundle west: Sam had the claim reassigned.'
await sheet 'The chair takes back the ruling that eliminated Cy.'
await sheet 'Cy is elected, with 4 of the 7 votes in play.'

# The sheet waits for nobody: not for the folder's lock, nor for a pipe in a bundle's place.
flock count timeout 30 "$PROGRAM" sheet count | cmp - sheet
rm count/sealed/west
mkfifo count/sealed/west
timeout 30 "$PROGRAM" sheet count > refused 2>&1 || echo "exit $?" >> refused
await refused "tellers: count/sealed/west: it's a pipe"
grep -qx 'exit 1' refused

# Pat is at a prompt, and Sam and Lee are waiting, when the count is removed and opened again.
# Only Lee looks in between.
rm -r count ./*.in ./*.out
"$PROGRAM" open count --cast 4 -c Ann -c Bo -c Cy east
join Pat && pat=$!
await Pat.out 'Round 1, bundle east'
join Sam && sam=$!
await Sam.out 'Waiting for other tellers'
join Lee && lee=$!
await Lee.out 'Waiting for other tellers'
flock count -c "kill -STOP $sam"  # Sam mustn't be stopped with the folder locked.
rm count/count.json
await Lee.out 'tellers: count has no count in it'
rm -r count
"$PROGRAM" open count --cast 4 -c Ann -c Bo -c Cy east
cp count/count.json fresh
kill -CONT "$sam"
echo y > Pat.in
await Pat.out 'tellers: the folder now holds a different count, so nothing was posted'
await Sam.out 'tellers: the folder now holds a different count, so nothing was posted'
for teller in "$pat" "$sam" "$lee"; do
  code=0
  wait "$teller" || code=$?
  test "$code" = 1
done
started=""
cmp count/count.json fresh
