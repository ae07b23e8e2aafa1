# Notes

## Rules that must always hold
README.md's known limits say where the program falls short of these.
1. A healthy file that I edited after the accident is never rolled back, even if I edit it after the plan is made. Only a write at the very instant of replacement can leave it set aside, and a large file makes that no likelier.
2. A file that I deleted before the accident stays deleted. There are two exceptions. `--missing` may bring back a deletion that no backup could have seen, not even one that I skipped. And if the script made a damaged file under the deleted one's name, which is still there, the old contents are restored unasked if no complete backup saw it gone.
3. My file is never written off as deleted because an incomplete backup lacks it.
4. What's restored without asking me is the file's last good version, byte for byte. It's never contents that only one backup holds, if I named that backup with `--incomplete`. Nor is it a copy from before an unskipped backup that's unreadable there, unless that backup is from after the accident.
5. A missing file that only backups after the accident lack is restored by `--missing`, unless it outlived the accident or its good version is in doubt. A skipped backup may lack any file.
6. Nothing that a restore displaces is lost, even if the program is killed or the power fails. `apply` never reports a file as merely left alone when it has set that file aside.
7. Backups are never changed, and my folder only changes when I apply a plan. The plan's own file is the exception: I may save it inside my folder, and `choose` edits whichever plan I name, even a copy in a backup.
8. Nothing is ever read or restored from inside a backup that I skipped.
9. Contents that the backup's copy keeps from others, or from both group and others, are never open to them in the restored file, even for a moment.
10. A file never gets another path's contents unless my `--moved` options lead from that path to it. A followed file is decided just as if it had always had its new name, and nothing is restored under its old ones.

## Other rules

### Times and backups
- A file is from during the accident if its modification time is. `--to` includes all of the day, minute or second that it names.
- A backup is from before the accident only if all the time that its name covers is, and nothing in it was modified during the accident. It's from after if all that time is, and otherwise from during.
- A clock may be followed by a fraction of a second, which is ignored, by AM or PM, and by an offset: `Z`, `UTC`, `GMT`, or whole quarter hours from -12 to +14, as in `+01`, `-0500` or `UTC+05:30`. Anything else in a backup's name is passed over. That includes `CET`, and `-05` straight after a clock with no colons, where it may be a counter. A name whose clock can't be read, such as `T01Z`, stands for its whole local day.
- Two backups whose names don't say which is earlier are refused, unless `--skip` names either. Undated folders and links among the backups are passed over with a warning.
- `--skip` outranks `--incomplete`, which outranks `--complete`. A pattern that matches no backup is refused, and so is skipping them all. The plan lists skipped backups apart, and `choose --backup` refuses one, even if there's nothing to choose.
- Scans ignore `.set-aside-*` at the top of a tree, and the backups if they're inside the live folder. A symbolic link counts as a file, and isn't followed.

### Judging a copy
- If a backup isn't known to be complete and its copy is smaller than the good one before it, that copy may be cut short, unless the next copy agrees and isn't empty.
- Any other backup with the same contents, under any of the file's names, vouches for an `--incomplete` backup's copy, even one that `--incomplete` also names.
- New contents under a time that's before the accident, and no later than the last good version's, are the sign "changed under an old time". If that version is smaller and only an `--incomplete` backup has it, the good one before it has to show the sign too.
- A copy of the live contents that's stamped after the accident, in a backup that isn't from before it, is taken to have the live file's time. That time doesn't show a change under an old time if the good version is stamped after the accident too.

### Deciding
- A healthy file from before or after the accident is left. One that was edited on top of the damage is pointed out, as is a damaged or missing one with no good copy, one that can't be read, and one with a folder or a special file in its way.
- A missing file is left if a complete backup before the accident saw it gone, or a backup after the accident saw it healthy. If the last backup to have it is from after the accident and saw it damaged, a person chooses, unless that copy's time is before the accident or no copy is healthy. If that backup is from during the accident, `--missing` can restore it unasked.
- A person chooses if a file changed or went missing during the accident, and its only healthy copies were written then too.
- Any other file that differs from its last good version, or lost later work during the accident, is restored unless one of these questions applies. The first that does is asked.
  1. It may not be the accident's doing. The file changed during the accident with no sign, or is damaged with a time outside it. Or it's missing, and there's no `--missing` or it was already gone from a backup before the accident.
  2. Another version may be right. The good one is from after the accident, or a later copy isn't damaged, may be cut short or can't be read.
  3. A later backup from before or during the accident lacks it, even if a damaged copy follows. While the file is there, only a complete backup counts.
  4. Only an `--incomplete` backup has the good version.
  5. It's missing, and the names leave it open that a skipped backup was made between its good version and the end of the accident.
- If a folder can't be read in a later backup from before or during the accident, a damaged file is asked about as if that copy couldn't be read, and a missing one as if the backup lacked it.
- No choice overrules a decision to leave a file.

### Moves
- Both sides of a move are relative to the live folder, and neither can have `=` in it. Each move in turn renames every path at or below OLD, but if NEW is inside OLD, what's already at or below NEW stays.
- A move is refused if it renames no backup's file, or if its NEW, after the later moves, is somewhere that scans ignore or is known not to be in the live folder.
- Paths that end up with one name are one file, which is listed, chosen and set aside under that name. A copy with another name is printed as in `from 2020-03-02 as clients/acme/b.csv`. Files that a move takes in among the backups are left out of the plan.
- A file isn't followed if the live folder has a file at one of its old names or can't be read there, if a backup has files under two of its names that aren't known to be the same, or if the moves would rename its new name too. Its paths are then decided separately, and the old names that were seen are listed under "Not followed". A live file that was never seen under another name just didn't move, and isn't listed.
- A file's names include those that no scan saw, so a backup doesn't lack it if a folder above any of them can't be read. If the live file can't be read under its new name, only the old names that were seen count there.
- A move is suggested if a missing file's last copy has the contents of a live file that this backup lacks, and neither has another match. A backup that can't be read there doesn't lack it.

### Plans and applying them
- A plan saves what was found and what was chosen. Its decisions and suggestions are worked out each time, by the rules of the program that reads it. One that was saved before `--incomplete` was recorded never gets question 4.
- `plan` never replaces an existing file. Neither the plan nor the live folder can be inside a backup, even a skipped one. The plan and the set-aside folder are private to whoever made them.
- `apply` only restores into the folder that the plan was made for. It refuses to start if the backups that it's given are in the set-aside folder, or hold a path that the plan could restore.
- `apply` and `plan` wait for a running `apply` on the same folder. Ctrl-C stops `apply` after the current file. If it can't write its output, it may stop early with 141 or 101.
- A displaced file keeps its path below the set-aside folder's `files`, and its permissions. One on another file system that's mounted inside the live folder can't be moved there, so it's reported and left.
- A file that a program has open for writing isn't replaced. Linux can only tell on a local disk, and for the file's owner or root. Otherwise later writes go to the copy that was set aside.
- A change of a file's owner, permissions or links during the last check before its move counts as a change since the plan. A live file that already has the chosen contents isn't replaced.
- A plan doesn't restore a path again once it has recorded doing so. If `apply` is killed between moving a file in and recording that, and I then delete the file, it may be restored again. If I then choose to keep it, the next run says that it was restored and where the old one is, which is only a failure if either has changed.

### Permissions and owners
- A restored file has its backup's modification time, and is never set-user-ID or set-group-ID. A missing file or folder gets the backup's permissions and ACLs, but no other extended attributes.
- If others can't read the backup's copy when `apply` runs, they get no access to the restored file. If its group can't either, by the mode or its own ACL entry, nor does the group or anyone whom the restored file's ACL names, as its mask shuts them out. `apply` names a file that loses access in this way, which isn't a failure. If the disk can't make it that private, it fails and isn't restored.
- A missing file, or one that takes a link's place, should get its backup's owner and group. It fails if this user can't give it that group, and the group has other rights than everyone else or the copy has an ACL. Any other loss of an owner or group isn't a failure, and isn't named for a link or a folder.
- A folder that `apply` makes for a moved file takes after the nearest folder above the copy that the moves give that name. Failing that, it takes after the backup's folder of the same name, or else the one that the copy is in.
