#!/bin/sh
# On a real disk, and with a umask that hides nothing, a ledger gives other users no access.
set -eu
umask 0

"$PROGRAM" books init --vesting-months 3
"$PROGRAM" books enroll A1 --start 2020-01-15 --end 2030-01-15

# Recovery saves what it drops of a torn record, and that has to be private too.
end=$(tr -d '\0' < books/credit.0 | wc -c)
printf '\n1234567890 71 torn\n' | dd of=books/credit.0 bs=1 seek="$end" conv=notrunc 2> /dev/null
echo 'A1 4' | "$PROGRAM" books post 2020-01
test -e books/credit.torn

ls -ld books books/* | tee modes
if grep -v '^.rw.------' modes; then echo "other users have access to those"; exit 1; fi

mkdir open
status=0
"$PROGRAM" open init --vesting-months 3 2> refusal || status=$?
test "$status" = 1
grep -q 'other users can write to that folder' refusal
test -z "$(ls open)"
