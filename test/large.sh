#!/bin/sh
# Fills a ledger with five years of postings for 1,000 prisoners, and reads one prisoner back.
set -eu

prisoners=1000

"$PROGRAM" books init --vesting-months 6

# Each command closes the log at a new length, and the next mustn't take that for a crash.
for n in $(seq $prisoners); do
  "$PROGRAM" books enroll "A$n" --start 2020-01-01 --end 2040-01-01 > /dev/null
done 2> warnings

seq $prisoners | sed 's/.*/A& 4/' > roster
for year in $(seq 2020 2024); do
  for month in $(seq -w 12); do "$PROGRAM" books post "$year-$month" roster > /dev/null; done
done 2>> warnings

if grep . warnings; then exit 1; fi

# The 54 months up to June 2024 have vested.
"$PROGRAM" books hearing "A$prisoners" I-1 2025-01-01 impose 1000
"$PROGRAM" books restore "A$prisoners" I-1 2025-02-01 --petition P-1 --days 16
"$PROGRAM" books history "A$prisoners" | tail -n 5 | tee summary
grep -qx 'Forfeited     216 days' summary
grep -qx 'Release date  2039-11-22 (40 days early)' summary

# That hearing took all that had vested, so only the six months after those can be lowered.
for year in $(seq 2020 2024); do
  for month in $(seq -w 12); do
    "$PROGRAM" books correct "A$prisoners" "C-$year-$month" month "$year-$month" 1 || test $? = 1
  done
done > /dev/null 2> refusals
test "$(grep -c "can't go below 4 days" refusals)" = 54

"$PROGRAM" books correct "A$prisoners" C-1 petition I-1 P-1 6
"$PROGRAM" books correct "A$prisoners" C-2 sentence 2020-01-01 2030-01-01
"$PROGRAM" books history "A$prisoners" > history
test "$(grep -c '(recorded ' history)" = 8
grep -qx 'Release date  2029-12-20 (12 days early)' history

# The hearing can go no higher than it is, and no lower than the 6 days that P-1 restored.
for days in 217 5; do
  "$PROGRAM" books correct "A$prisoners" C-3 hearing I-1 "$days" || test $? = 1
done 2> refusals
grep -q "can't go above 216 days" refusals
grep -q "can't go below 6 days" refusals

for days in $(seq 215 -1 6); do
  "$PROGRAM" books correct "A$prisoners" "H-$days" hearing I-1 "$days" > /dev/null
done
"$PROGRAM" books history "A$prisoners" > history
test "$(grep -c ', incident I-1 forfeited ' history)" = 210
grep -qx 'Release date  2029-05-24 (222 days early)' history
