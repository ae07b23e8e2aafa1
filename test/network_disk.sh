#!/bin/sh
# Saves a file just as the built program, $PROGRAM, moves it aside on a disk like NFS. There a rename
# can't refuse to replace, and std links and then removes in its place. The simulated disk does both
# in one step, so strace stands in for the disk, and holds the program up after each link or rename.
set -eu
export TZ=UTC

strace -o trace true || { echo "it needs strace" > "$SKIP_FILE"; exit 0; }

mkdir -p live backups/2020-03-02
echo good > backups/2020-03-02/notes
echo OOPS > live/notes
touch -d 2020-03-03T14:10 live/notes
"$PROGRAM" plan week.plan live backups --from 2020-03-03 --contains OOPS > out

strace -f -o trace -e inject=renameat2:error=EINVAL -e inject=linkat,renameat:delay_exit=1000000 \
  "$PROGRAM" apply week.plan live backups > out 2> err &

for _ in $(seq 3000); do
  if [ -e live/.set-aside-*/files/notes ]; then break; fi
  sleep 0.01
done
echo "new work" > live/notes.tmp
mv live/notes.tmp live/notes
wait

test "$(cat live/notes)" = "new work" || { echo "the new work was lost"; exit 1; }
test "$(cat live/.set-aside-*/files/notes)" = OOPS
