#!/bin/sh
# Corrects a ledger of 3,000 prisoners and 30 years while four loops print histories. It takes about a
# minute, so the gate doesn't run it. Run it in an empty folder, with the built program in PROGRAM.
set -eu

"$PROGRAM" books init --vesting-months 3
for n in $(seq 3000); do
  "$PROGRAM" books enroll "A$n" --start 1996-01-01 --end 2040-01-01 > /dev/null
done

seq 3000 | sed 's/.*/A& 4/' > roster
for year in $(seq 1996 2025); do
  for month in $(seq -w 12); do "$PROGRAM" books post "$year-$month" roster > /dev/null; done
done
"$PROGRAM" books hearing A3000 I-1 2025-06-10 impose 90

touch going
trap 'rm going; wait' EXIT
for n in 1 2 3 4; do
  while test -e going; do "$PROGRAM" books history "A$n" > /dev/null; done &
done

for days in 9 8 7 6 5; do
  sleep 1
  timeout 5 "$PROGRAM" books correct A3000 "C-$days" hearing I-1 "$days"
done

# Every line of a whole roster is compared with the record.
timeout 5 "$PROGRAM" books post 2025-12 roster 2> refusal || test $? = 1
grep -q 'already posted$' refusal
sed '$s/4$/5/' roster | timeout 5 "$PROGRAM" books post 2025-12 2> refusal || test $? = 1
grep -q 'differs from the record for A3000' refusal
