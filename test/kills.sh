#!/bin/sh
# Runs hearings side by side on a real disk, kills them at varying moments, and runs them again.
# Each incident must end up with exactly one outcome.
set -eu

"$PROGRAM" books init --vesting-months 3
"$PROGRAM" books enroll A1 --start 2020-01-15 --end 2030-01-15
echo 'A1 100' | "$PROGRAM" books post 2020-01
echo 'A1 7' | "$PROGRAM" books post 2020-12

for n in $(seq 60); do
  timeout -s KILL "0.0$(printf %02d "$n")" \
    "$PROGRAM" books hearing A1 "I-$n" 2021-01-10 impose 3 > "first.$n" 2>&1 &
done
wait

for n in $(seq 60); do
  if "$PROGRAM" books hearing A1 "I-$n" 2021-01-10 impose 3 > second 2>&1; then
    if grep -q Recorded "first.$n"; then echo "I-$n was confirmed, and then lost"; exit 1; fi
  else
    grep -q 'has already been heard' second || { cat second; exit 1; }
  fi
done

"$PROGRAM" books history A1 > history
cat history
test "$(grep -c ' imposed, ' history)" = 60
grep -qx 'Forfeited     100 days' history
grep -q '^Balance       7 days' history
