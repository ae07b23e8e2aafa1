#!/bin/sh
# Runs the built program, $PROGRAM, on 20,000 files in 6 backups, and on a file of 256 MB.
set -eu
export TZ=UTC

for folder in $(seq 40); do
  mkdir -p "live/$folder"
  seq "${folder}000" "${folder}499" | (cd "live/$folder" && split -l 1)
done
yes "a line of a large file" | head -c 268435456 > live/large
find live -exec touch -d 2020-03-01T09:00 {} +

mkdir backups
cp -a live backups/2020-03-01
for day in 2 3 4 5 6; do cp -al backups/2020-03-01 "backups/2020-03-0$day"; done

truncate -s 0 live/1/* live/large
truncate -s 268435456 live/large
touch -d 2020-03-10T14:10 live/1/* live/large

"$PROGRAM" plan large.plan live backups --from 2020-03-10 --emptied --zeroed > out
grep -qF 'Restore (501)' out
"$PROGRAM" apply large.plan live backups > out
grep -qF '501 restored, 0 restored earlier, 0 failed' out
diff -r -x '.set-aside-*' backups/2020-03-01 live

# Every folder is then moved, and one of them turns out to have been emptied too.
mkdir live/moved
for folder in $(seq 40); do mv "live/$folder" live/moved; done
truncate -s 0 live/moved/2/*
touch -d 2020-03-10T14:10 live/moved/2/*

"$PROGRAM" plan guess.plan live backups --from 2020-03-10 --emptied > out
grep -qF "Possible moves: plan again with --moved if they're right (39)" out
options=$(sed -n 's/^  \([^ ]*=[^ ]*\)  *500 files$/--moved \1/p' out)
"$PROGRAM" plan moved.plan live backups --from 2020-03-10 --emptied $options --moved 2=moved/2 > out
"$PROGRAM" apply moved.plan live backups > out
grep -qF '500 restored, 0 restored earlier, 0 failed, 0 waiting' out
diff -r -x large backups/2020-03-01 live/moved
test ! -e live/2

# The newest backup is then found to be junk, and another folder to have been emptied.
rm -r backups/2020-03-06/3
cp -a backups/2020-03-01/4 backups/2020-03-06/3
truncate -s 0 live/moved/3/*
touch -d 2020-03-10T14:10 live/moved/3/*

"$PROGRAM" plan skip.plan live backups --from 2020-03-10 --emptied --moved 3=moved/3 --skip '*-06' > out
"$PROGRAM" apply skip.plan live backups > out
grep -qF '500 restored, 0 restored earlier, 0 failed' out
diff -r -x large backups/2020-03-01 live/moved
