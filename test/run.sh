#!/bin/sh
# Takes the built program, $PROGRAM, through a week on a real disk. It runs in an empty folder.
set -eu
export TZ=UTC

# Runs a command, saves what it prints in the files out and err, and checks its exit code.
expect_exit() {
  expected_code=$1
  shift
  code=0
  "$@" > out 2> err || code=$?
  if [ "$code" != "$expected_code" ]; then
    echo "$*: expected exit code $expected_code, but got $code: $(cat err)"
    exit 1
  fi
}

expect_text() {
  grep -qF -- "$2" "$1" || { echo "expected '$2' in $1, but got: $(cat "$1")"; exit 1; }
}

# Takes a path, its contents and its modification time.
put() {
  mkdir -p "$(dirname "$1")"
  printf '%s' "$2" > "$1"
  touch -d "$3" "$1"
}

odd_name=$(printf 'caf\351\n.txt')
mkdir backups
for name in budget.csv notes.txt old.txt busy.log "$odd_name" private/deep/key; do
  put "live/$name" "first $name" 2020-03-01T09:00
done
chmod 750 live/private
chmod 600 live/private/deep/key
ln -s ../budget.csv live/private/link
touch -h -d 2020-03-01T09:00 live/private/link
mkfifo live/pipe
cp -a live backups/2020-03-01
rm live/old.txt
put live/budget.csv "second budget" 2020-03-02T09:00
cp -a live backups/2020-03-02
ln -s 2020-03-02 backups/latest

# The accident, and the work since.
for name in budget.csv notes.txt busy.log "$odd_name"; do put "live/$name" "" 2020-03-03T14:10; done
rm -r live/private
cp -a live backups/2020-03-04
put live/notes.txt "Thursday's notes" 2020-03-05T11:00
chmod 640 live/budget.csv

expect_exit 0 "$PROGRAM" plan week.plan live backups --from 2020-03-03 --emptied --missing --complete '*'
expect_text out 'Restore (5)'
expect_text out '1  it was deleted before the accident'
expect_text out 'it was damaged and then edited'

# A file that a program is writing to is left until it's closed.
exec 3>> live/busy.log
expect_exit 1 "$PROGRAM" apply week.plan live backups
expect_text err 'a program has it open for writing'
exec 3>&-
expect_exit 0 "$PROGRAM" apply week.plan live backups
expect_text out '1 restored, 4 restored earlier, 0 failed'

for name in budget.csv busy.log "$odd_name"; do cmp "backups/2020-03-02/$name" "live/$name"; done
diff -r --no-dereference backups/2020-03-02/private live/private
test "$(cat live/notes.txt)" = "Thursday's notes"
test ! -e live/old.txt
test "$(stat -c %a live/budget.csv live/private live/private/deep/key live/.set-aside-* | xargs)" = "640 750 600 700"
test "$(date -r live/budget.csv +%F)" = 2020-03-02
test "$(date -r live/.set-aside-*/files/budget.csv +%F)" = 2020-03-03

expect_exit 0 "$PROGRAM" --help
expect_text out usage
