# Reviews

## 2027-01-07, at 20aab8b
I read all of the code, and tried the built program on:
- Odd names (not UTF-8, newlines, 255 bytes), far dates and time zones, set-ID modes, pipes, and a link put in after the plan.
- A plan that's cut short, piped or reached through a link.
- 150 random weeks, comparing `--skip` with removing that backup, and `--moved` with never moving. They differed only by the open question in NOTES.md.
- 100,000 files with 5,000 moves (5 s to plan), and restoring 50,000 of them with six kills on the way. Nothing was lost.
- Disk errors and a refused `chown`, which strace imitated. I didn't try an ordinary user's account, a full disk or a network disk.

Below, the live folder is `s` and the backups are in `b`. Each plan is `TZ=UTC restore-live plan p s b --from 2020-03-03T14:00 --to 2020-03-03T14:30`, with the options given. "Emptied" means empty, with the time 2020-03-03T14:10. Other files have the time 2020-02-01 unless one is given.

### Bugs, worst first
**1. Damage under an old time is called unharmed, if backups have the time of copying, as with `cp -r`.**
- Input: `b/2020-03-01/a` is `ann,10` (time 03-01T02:00). The script wrote `XXX,00` to `s/a` and kept its time. `b/2020-03-04/a` is `XXX,00` (time 03-04T02:00). Plan with `--complete '*'`.
- Right: a question, "changed under an old time", good in 2020-03-01. NOTES.md says that this is "always a sign of damage. A person chooses", and it's what the program says without the later backup.
- Got: the file isn't named, and is counted under "the accident didn't change it". `choose p a --good` is refused, so the good copy can't be restored.

**2. A file is rolled back unasked past a newer copy, if that copy's folder can't be read.**
- Input: `b/2020-03-01/d/a` is `v1`, `b/2020-03-02/d/a` is `v2` (time 03-01T10:00), and `s/d/a` is emptied. Plan with `--emptied --complete '*'`, under `strace -f -P $PWD/b/2020-03-02/d -e inject=getdents64:error=EIO`.
- Right: "a copy that's later than its last good version may be better", as it asks when the file itself can't be read. Rule 4 says that only the last good version is restored unasked, and README.md said that no later copy is unreadable.
- Got: `plan` warns about the folder and exits with 1, but saves "Restore d/a from 2020-03-01". `apply` writes `v1` and exits with 0. A test in src/decisions.tests expects this of a backup during the accident, so it may be deliberate.

**3. A colleague's file changes owner without a word, if `apply` isn't run by root.**
- Input: `b/2020-03-01/a` is `good`, and `s/a` is emptied, with owner 1001, group 1002 and mode 644. Plan with `--emptied`, and apply under `strace -f -e inject=fchown:error=EPERM:when=2`. That refuses the change of owner and allows that of group, as Linux does for another member of the group.
- Right: README.md says that a restored file "takes the owner, group and permissions of the file that it displaces". Where it can't, the user has to be told.
- Got: "restored a", exit code 0 and nothing on standard error. The file belongs to whoever ran `apply`, and its old owner can't write to it.

**4. An emptied file is called unharmed, if its only copy was cut to nothing.**
- Input: `a` was made after the backup 2020-03-01, which lacks it. The disk filled during 2020-03-02, so `b/2020-03-02/a` is empty (time 03-02T02:00). `s/a` is emptied. Plan with `--emptied --complete '*' --incomplete 2020-03-02`.
- Right: point it out, as "it's damaged or missing, and no backup has a good copy" does. The user said that this backup may have cut files short, so it doesn't show that `a` was always empty.
- Got: the file isn't named, and is counted under "the accident didn't change it". Nobody learns that its contents are lost.

**5. A skipped backup on a faulty disk can still stop the program.**
- Input: `b/2020-03-01/a` is `v1`, `b/2020-03-02/a` is junk, and `s/a` is emptied. Plan with `--emptied --skip 2020-03-02`, under `strace -f -P 2020-03-02 -e inject=newfstatat,statx:error=EIO`, so that looking up the skipped folder fails.
- Right: a plan that restores `a` from 2020-03-01. The ticket says that an unreadable skipped backup "causes no warning or failure".
- Got: `"b": the system reported an error`, which doesn't name the backup, exit code 2 and no plan. `apply` fails in the same way, with a plan that was made earlier.

### For the owner to decide
I saw each of these. Most are documented, but they could hurt.
- **Skipping the last backup before the accident turns each `--missing` restore into a question.** That's the open question in NOTES.md, and the ticket says to decide from the other backups.
- **Skipping a backup can undo a deletion unasked.** A file that was edited and then deleted after the accident comes back under `--missing`, in its older version, if only the skipped backup saw the edit. So do a deleted file's contents, if the script made an empty file of that name and only the skipped backup saw it gone.
- **A file that isn't followed can get its predecessor's contents unasked.** `cur` was renamed to `jan`, and a new `cur` was made and then emptied. With `--moved cur=jan`, the old contents are restored to `cur`, though it's listed under "Not followed".
- **A cut copy is restored unasked** if its backup is named by neither option and it's no smaller than the copy before.
- **A private folder doesn't keep its files private.** A copy of mode 644, in a folder of mode 700, is restored as 644 into the open folder that the file was moved to.
- **A file that was emptied under its old time, and then deleted, can't be chosen** if a backup after the accident has the empty copy. It's counted as "deleted after the accident".
- **A file that was deleted after a backup during the accident saw it damaged is restored unasked by `--missing`.** Rule 8 says so, but a line under "Other rules" says that it's put to a person.
- **Removing the set-aside folder makes a plan forget what it restored.** Applying it again brings back a restored file that has since been deleted on purpose.
- **A backup named like `20200302020000` is passed over** as having no date. There's a warning, but the exit code is 0 and older copies are restored unasked.
- **A sparse file is restored in full.** One that took a few KB in the backup took 1 GB in the live folder.
