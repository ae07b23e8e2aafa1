#!/bin/sh
# Appends to a log while the built program, $PROGRAM, is restoring it.
set -eu
export TZ=UTC

# Marks live/log as the accident's work, and makes a plan that restores it.
plan() {
  echo OOPS >> live/log
  touch -d 2020-03-03T14:10 live/log
  "$PROGRAM" plan week.plan live backups --from 2020-03-03 --contains OOPS > out
}

# Applies the plan in the background, under any command that's given, and saves its exit code.
start_apply() {
  rm -f code
  ("$@" "$PROGRAM" apply week.plan live backups > out 2> err && echo 0 > code || echo $? > code) &
}

await() {
  for _ in $(seq 6000); do
    if [ -e live/.set-aside-*/$1 ]; then return; fi
    sleep 0.01
  done
  echo "$1 never appeared: $(cat err)"
  exit 1
}

# A log of 300 MB gets a line every 0.1 s, from when its restore is under way.
mkdir -p live backups/2020-03-02
yes "a line of a large log" | head -c 300000000 > live/log
cp live/log backups/2020-03-02
plan
cp live/log expected

start_apply
await draft
line=0
while [ ! -e code ]; do
  line=$((line + 1))
  echo "line $line" | tee -a expected >> live/log
  sleep 0.1
done
wait

cmp expected live/log || { echo "the log didn't stay whole: $(cat err)"; exit 1; }
test "$(cat code)" = 1
test "$(cat err)" = "restore-live: can't restore log: it has changed since the plan"
test ! -e live/.set-aside-*/files/log

# A line comes just as the log is moved aside, which strace draws out.
strace -o trace true || { echo "its second half needs strace" > "$SKIP_FILE"; exit 0; }
rm -r live week.plan
mkdir live
echo good > backups/2020-03-02/log
plan

start_apply strace -f -o trace -e inject=renameat:delay_exit=2000000:when=1
await files/log
echo "new work" >> live/log
wait

for run in first second; do
  if [ $run = second ]; then start_apply; wait; fi
  test "$(cat code)" = 1
  grep -F "set aside" err | grep -qF "$(echo live/.set-aside-*/files/log)" ||
    { echo "the $run run doesn't say where the log is: $(cat err)"; exit 1; }
  test "$(cat live/log)" = "new work"
  test "$(cat live/.set-aside-*/files/log)" = OOPS
done
