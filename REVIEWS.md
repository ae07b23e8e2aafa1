# Reviews

## 2027-01-07, at 20aab8b
I read all of the code, and tried the built program on:
- Odd names (not UTF-8, newlines, 255 bytes), far dates and time zones, set-ID modes, pipes, and a link put in after the plan.
- A plan that's cut short, piped or reached through a link.
- 150 random weeks, comparing `--skip` with removing that backup, and `--moved` with never moving. They differed only by the open question in NOTES.md.
- 100,000 files with 5,000 moves (5 s to plan), and restoring 50,000 of them with six kills on the way. Nothing was lost.
- Disk errors and a refused `chown`, which strace imitated. I didn't try an ordinary user's account, a full disk or a network disk.

Below, the live folder is `s` and the backups are in `b`. Each plan is `TZ=UTC restore-live plan p s b --from 2020-03-03T14:00 --to 2020-03-03T14:30`, with the options given. "Emptied" means empty, with the time 2020-03-03T14:10. Other files have the time 2020-02-01 unless one is given.

### Bugs, worst first
**1. Damage under an old time is called unharmed, if backups have the time of copying, as with `cp -r`.**
- Input: `b/2020-03-01/a` is `ann,10` (time 03-01T02:00). The script wrote `XXX,00` to `s/a` and kept its time. `b/2020-03-04/a` is `XXX,00` (time 03-04T02:00). Plan with `--complete '*'`.
- Right: a question, "changed under an old time", good in 2020-03-01. NOTES.md says that this is "always a sign of damage. A person chooses", and it's what the program says without the later backup.
- Got: the file isn't named, and is counted under "the accident didn't change it". `choose p a --good` is refused, so the good copy can't be restored.

**2. A file is rolled back unasked past a newer copy, if that copy's folder can't be read.**
- Input: `b/2020-03-01/d/a` is `v1`, `b/2020-03-02/d/a` is `v2` (time 03-01T10:00), and `s/d/a` is emptied. Plan with `--emptied --complete '*'`, under `strace -f -P $PWD/b/2020-03-02/d -e inject=getdents64:error=EIO`.
- Right: "a copy that's later than its last good version may be better", as it asks when the file itself can't be read. Rule 4 says that only the last good version is restored unasked, and README.md said that no later copy is unreadable.
- Got: `plan` warns about the folder and exits with 1, but saves "Restore d/a from 2020-03-01". `apply` writes `v1` and exits with 0. A test in src/decisions.tests expects this of a backup during the accident, so it may be deliberate.

**3. A colleague's file changes owner without a word, if `apply` isn't run by root.**
- Input: `b/2020-03-01/a` is `good`, and `s/a` is emptied, with owner 1001, group 1002 and mode 644. Plan with `--emptied`, and apply under `strace -f -e inject=fchown:error=EPERM:when=2`. That refuses the change of owner and allows that of group, as Linux does for another member of the group.
- Right: README.md says that a restored file "takes the owner, group and permissions of the file that it displaces". Where it can't, the user has to be told.
- Got: "restored a", exit code 0 and nothing on standard error. The file belongs to whoever ran `apply`, and its old owner can't write to it.

**4. An emptied file is called unharmed, if its only copy was cut to nothing.**
- Input: `a` was made after the backup 2020-03-01, which lacks it. The disk filled during 2020-03-02, so `b/2020-03-02/a` is empty (time 03-02T02:00). `s/a` is emptied. Plan with `--emptied --complete '*' --incomplete 2020-03-02`.
- Right: point it out, as "it's damaged or missing, and no backup has a good copy" does. The user said that this backup may have cut files short, so it doesn't show that `a` was always empty.
- Got: the file isn't named, and is counted under "the accident didn't change it". Nobody learns that its contents are lost.

**5. A skipped backup on a faulty disk can still stop the program.**
- Input: `b/2020-03-01/a` is `v1`, `b/2020-03-02/a` is junk, and `s/a` is emptied. Plan with `--emptied --skip 2020-03-02`, under `strace -f -P 2020-03-02 -e inject=newfstatat,statx:error=EIO`, so that looking up the skipped folder fails.
- Right: a plan that restores `a` from 2020-03-01. The ticket says that an unreadable skipped backup "causes no warning or failure".
- Got: `"b": the system reported an error`, which doesn't name the backup, exit code 2 and no plan. `apply` fails in the same way, with a plan that was made earlier.

### For the owner to decide
I saw each of these. Most are documented, but they could hurt.
- **Skipping the last backup before the accident turns each `--missing` restore into a question.** That's the open question in NOTES.md, and the ticket says to decide from the other backups.
- **Skipping a backup can undo a deletion unasked.** A file that was edited and then deleted after the accident comes back under `--missing`, in its older version, if only the skipped backup saw the edit. So do a deleted file's contents, if the script made an empty file of that name and only the skipped backup saw it gone.
- **A file that isn't followed can get its predecessor's contents unasked.** `cur` was renamed to `jan`, and a new `cur` was made and then emptied. With `--moved cur=jan`, the old contents are restored to `cur`, though it's listed under "Not followed".
- **A cut copy is restored unasked** if its backup is named by neither option and it's no smaller than the copy before.
- **A private folder doesn't keep its files private.** A copy of mode 644, in a folder of mode 700, is restored as 644 into the open folder that the file was moved to.
- **A file that was emptied under its old time, and then deleted, can't be chosen** if a backup after the accident has the empty copy. It's counted as "deleted after the accident".
- **A file that was deleted after a backup during the accident saw it damaged is restored unasked by `--missing`.** Rule 8 says so, but a line under "Other rules" says that it's put to a person.
- **Removing the set-aside folder makes a plan forget what it restored.** Applying it again brings back a restored file that has since been deleted on purpose.
- **A backup named like `20200302020000` is passed over** as having no date. There's a warning, but the exit code is 0 and older copies are restored unasked.
- **A sparse file is restored in full.** One that took a few KB in the backup took 1 GB in the live folder.

## 2027-01-07, second review, at de208c3
The code is the same as above, so that review's findings stand and aren't repeated. I read the code again, and tried the built program on:
- 90,000 random file histories, compared with what really happened. They mixed cut copies, `cp -r` backups, damage under an old time and whole-day accidents.
- Appending to files, mapping them and running `choose` during `apply`, 40 `choose`s at once, and renaming a folder after the plan or after a kill.
- Up to 4,000 backups, a path of 6,000 bytes, one restored folder inside another, and a name that was a file and then a folder.
- Extended attributes, set-group-ID folders, forms of `TZ`, a limit on file size, and errors while listing a folder, which strace imitated.

I didn't try an ordinary user's account, a full disk or a network disk either. The folders, times and plan command below are those of the first review.

### Bugs, worst first
**1. Work that's done during `apply` can end up set aside, though the file is reported as not restored.**
- Input: `b/2020-03-01/a` is `ann,10`, and `s/a` is emptied. Plan with `--emptied`, and apply under `strace -f -e inject=renameat:delay_enter=2s:delay_exit=2s`. Run `echo bob,20 >> s/a` after 1 s, and `echo cy,30 >> s/a` after 3 s.
- Right: `s/a` has both lines. README.md says that a file which has changed since the plan is left alone, and rule 1 covers edits after the plan. Failing that, the user has to be told that this file was set aside.
- Got: `s/a` is only `cy,30`, and `bob,20` is only in the set-aside folder. The message is "can't restore a: it has changed since the plan", just as for a file that was left alone. Applying again changes nothing.
- A large file needs no strace. I took a log of 450 MB that `--contains` marks, and appended a line every 0.1 s once the draft appeared. In all three tries, the live log ended up under 50 bytes.

**2. A healthy file that the script never touched is called damaged, and its cut copy is called good.**
- Input: `b/2020-03-01/a` is `ann,10\n`. `s/a` is `ann,10\nbob,20\n` (time 03-01T10:00), and so is `b/2020-03-04/a`. The backup between died, so `b/2020-03-02/a` is `ann,10\nbo` (time 03-02T02:00). Plan with `--emptied --complete '*' --incomplete 2020-03-02`.
- Right: left, as README.md says of a file that's healthy and was written before the accident. The only evidence against it is a copy that the user said may be cut short.
- Got: "it looks damaged", "changed under an old time", "good in 2020-03-02". Nothing says that this copy may be cut. After `choose p . --good`, `apply` replaces the whole file with the cut one, and exits with 0.

**3. `choose --keep` is accepted and then ignored, if `apply` has started.**
- Input: `b/2020-03-01/a` is `good`, and `s/a` is emptied. Plan with `--emptied`. Start `flock -s s sleep 3`, which holds the lock as a running `plan` does, and then `apply`, which waits. Meanwhile run `choose p a --keep`. It's the same without the lock, for the last of 2,001 files while `apply` is on the first ones.
- Right: the file is kept, or `choose` waits or says that it's too late. README.md says that "a file that you choose to keep is never picked".
- Got: "1 chosen" and exit code 0 while the file was still untouched, and then "restored a". `show` goes on saying "Leave, as chosen", and applying again doesn't mention the file.

**4. An emptied file isn't named and can't be restored, if its only healthy copy has a time within the accident and the file doesn't.** Plan these with `--from 2020-03-03 --emptied --complete '*'` and no `--to`. `b/2020-03-01` is an empty folder.
- Input: `cp -r` made `b/2020-03-03_0200/a`, which is `ann,10` (time 03-03T02:00). The script emptied `s/a` and kept its time, 03-02T17:00.
- Or, without `cp -r`: `b/2020-03-03_1200/a` is `ann,10` (time 03-03T10:00). The script ran past midnight, so `s/a` is empty with the time 03-04T00:05.
- Right: a question. README.md says that you choose if a file "looks damaged but was written at another time". In the first case, `show p a` itself lists a healthy copy and an emptied live file.
- Got: the file is only counted, under "the accident didn't change it" or "it's new since the accident began". `choose p a --backup` with that backup is refused.

**5. Years of nightly backups take minutes and many GB, if files come and go.**
- Input: 1,095 nightly backups, each with the same 100 files and 300 small ones that no other backup has, as in a mail or spool folder. The live folder has the 100, emptied. Plan with `--emptied --complete '*'`.
- Right: seconds. The same 328,600 paths in 9 backups take 3.5 s and 409 MB to plan, and 0.7 s to show.
- Got: `plan` took 72 s and 11 GB, `show` 54 s, and one `choose` 14 s. A year's backups with 1,000 lasting files and 500 others each took 15 s and 2.5 GB to plan.

**6. An edit on top of the damage isn't always pointed out.** Plan these with `--emptied --complete '*'`. `s/a` is `bob,20` (time 03-05).
- Input: `b/2020-03-01/a` is `ann,10`. The script kept the file's time, so `b/2020-03-04/a` is empty with the time 2020-02-01.
- Or: `b/2020-03-01` lacks `a`, and `b/2020-03-04/a` is emptied.
- Right: "it was damaged and then edited". NOTES.md says that such a file "is left, and pointed out", and `show p a` lists the 03-04 copy as emptied.
- Got: the file is only counted, under "it's healthy, and was written after the accident". Nobody learns that it lost its earlier contents.

### For the owner to decide
I saw each of these.
- **"Good in" can name a cut copy.** A file changed during the accident with no sign, and an `--incomplete` backup after it cut its copy short. The plan says "good in" that backup, so `--good` passes over the complete one from before.
- **"Good in" can hide a newer copy.** Without `--complete` or `--missing`, a missing file whose last edit made it smaller is offered in its older version. The question doesn't mention the later copy, and `--good` restores the older.
- **A stale copy that the script put back can go unseen.** If it has its old time, and the edit that it undid made the file smaller and is in only one backup, which isn't known to be complete, it's counted as unharmed. `choose` refuses the newer copy.
- **Two `--incomplete` backups vouch for each other's empty copies.** If a full disk cut a new file to nothing on both nights, `--missing` restores it empty, unasked.
- **A zeroed copy in an `--incomplete` backup hides a zeroed live file** of the same size. It's counted as unharmed, and the good copy in an earlier backup can't be chosen.
- **`--missing` undoes a deletion between the accident and the next backup.** Rule 8 says so, but README.md's limit only warns of deletions before the accident, or of skipped backups.
- **An old file can block a folder of the same name.** If `r` was a file and then a folder, and is now missing, `choose p . --good` picks both. `apply` restores the file, and then fails for everything in the folder.
- **Renaming a folder before `apply` is done isn't noticed.** After the plan, a missing file is restored under the folder's old name. After a kill, a file can stay set aside, and applying again only says "no such file or folder".
