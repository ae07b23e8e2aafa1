# Notes

## Rules that must always hold
1. A healthy file that I edited after the accident is never rolled back, even if I edit it after the plan is made. Only a write at the very instant of replacement can leave it set aside, and a large file makes that no likelier. A write that keeps the file's size and time, just before the move, counts as one.
2. A file that I deleted before the accident stays deleted. There are two exceptions. `--missing` may bring back a deletion that no backup could have seen. And if the script made a damaged file under the deleted one's name, which is still there, the old contents are restored unasked if no complete backup saw it gone.
3. My file is never written off as deleted because an incomplete backup lacks it.
4. What's restored without asking me is the file's last good version, byte for byte.
5. Nothing that a restore displaces is lost, even if the program is killed or the power fails.
6. Backups are never changed, and my folder only changes when I apply a plan. The plan's own file is the exception: I may save it inside my folder, and `choose` edits whichever plan I name, even a copy in a backup.
7. A missing file that I deleted never comes back unasked if a backup was made between that and the accident, even one that I skipped.
8. A missing file that only backups after the accident lack is restored by `--missing`, unless it outlived the accident or its good version is in doubt. A skipped backup may lack any file.
9. Contents that only one backup holds are never restored unasked if I named that backup with `--incomplete`.
10. Contents that the backup's copy keeps from others, or from both group and others, are never open to them in the restored file, even for a moment.
11. A followed file is decided just as if it had always had its new name, and nothing is restored under its old ones.
12. A file never gets another path's contents unless my `--moved` options lead from that path to it.
13. Nothing is ever restored from a backup that I skipped.
14. `apply` never reports a file as merely left alone when it has set that file aside.
15. No copy is restored unasked past a later unskipped backup, from before or during the accident, that's unreadable there.

## Other rules
- No choice overrules "never rolled back" or "stays deleted".
- With `--missing`, a gap since a file's last good copy raises the question, even if a damaged copy follows the gap.
- If a folder can't be read in a later backup from before or during the accident, a damaged file is asked about as if that copy couldn't be read, and a missing one as if the backup lacked it.
- No backup counts as complete until `--complete` names it.
- If there's also a doubt about which version of a file is good, that's what is asked, and not about a backup during the accident that lacks the file.
- A plan saves what was found and what was chosen. Its decisions are worked out again each time, by the rules of the program that reads it.
- "During the accident" goes by a file's modification time. `--to` includes all of the day, minute or second that it names.
- A backup counts as from before the accident only if all the time that its name covers is, and nothing in it was modified during the accident.
- Two backups whose names don't say which is earlier are refused, unless `--skip` names either. Undated folders and links among the backups are passed over with a warning, and no pattern matches them.
- Nothing inside a skipped backup is read. It's never complete or named as incomplete, and none of its copies is a version of any file, so it can't show that a file was deleted or outlived the accident.
- A skipped backup counts as later than another, and as made before the accident ended, unless the names rule that out. The question that this raises is asked of every missing file that would otherwise be restored unasked, and of no other file.
- A skipped backup is still a backup to rule 6, so neither the plan nor the live folder can be inside it. `choose --backup` refuses it whatever the path, even if there's nothing to choose.
- A clock may be followed by a fraction of a second, which is ignored, by AM or PM, and by an offset: `Z`, `UTC`, `GMT`, or whole quarter hours from -12 to +14, as in `+01`, `-0500` or `UTC+05:30`. Anything else in a backup's name is passed over, and the time is local. That includes `CET`, and `-05` straight after a clock with no colons, where it may be a counter. A name whose clock can't be read, such as `T01Z`, stands for its whole local day.
- A backup that isn't known to be complete may have cut a file short. If its copy is smaller than the good one before it, a person chooses, unless the next copy agrees and isn't empty.
- The question about a version that's only in an incomplete backup never takes the place of another, and is asked of links too. Any other backup with the same contents, under any of the file's names, removes it, even one that `--incomplete` also names.
- New contents under a time that's before the accident, and no later than the last good version's, are a sign of damage, and a person chooses. If that version is smaller, and only in a backup that `--incomplete` names, the good one before it decides in its place. It's still the one that's offered as good, so "good in" may name a copy that only such a backup has.
- A copy of the live contents that's stamped after the accident, in a backup that isn't from before it, shows that sign if the live file's time would. That's unless the good version is stamped after the accident too, as when all the backups were fetched since.
- A healthy file that was edited on top of the damage is left, and pointed out.
- A file that was deleted after a backup saw it damaged is put to a person if that backup is from after the accident, unless that copy's time is before the accident or no copy is healthy. If the backup is from during the accident, `--missing` can restore the file unasked.
- A move is only followed if `--moved` gives it. Otherwise the old name is missing and the new one is new.
- A followed file's names are all the paths that the moves lead to its new one, even those that no scan saw. So a backup doesn't lack it if a folder above any of them can't be read, and it isn't followed if that's so of an old name in the live folder. The exception is a live file that can't be read under its new name either, where only the old names that were seen count. Only old names that were seen are listed as not followed.
- To `--moved` and its suggestions, a link is a file. A folder or a special file at an old name doesn't keep a file from being followed.
- Files that a move takes in among the backups are left out of the plan.
- A NEW below a live folder that can't be read isn't refused, since it may be there.
- A folder that `apply` makes for a moved file takes after the nearest folder above the copy that the moves give that name. Failing that, it takes after the backup's folder of the same name, or else the one that the copy is in.
- Suggestions are worked out each time that a plan is printed, so an older plan has them too. A backup that may be incomplete can lack a live file, but one that can't be read there doesn't.
- Regular files and symbolic links are restored. Empty folders, special files and changes to permissions alone aren't, and hard links come back as separate files.
- A restored file has its backup's modification time. A missing file or folder gets the backup's permissions and ACLs, but no other extended attributes. No restored file is set-user-ID or set-group-ID.
- A file that takes a link's place counts as missing, for its owner and group. A missing file fails if this user can't give it its backup's group, and that group has other rights than everyone else or the copy has an ACL. Otherwise a lost group is only named.
- A backup's permissions are read by `apply`, so they count for a plan of any age. If the copy has an ACL, its group's own entry says whether the group can read it, as well as the mode. A restored file's ACL keeps its entries, and its mask shuts them out.
- If the live disk can't make a file as private as its backup, as when its modes are fixed, the file is reported as failed and isn't restored, even if it's missing. A live file that already has the chosen contents isn't replaced, so its permissions stay.
- A file that a program has open for writing isn't replaced. Linux can only tell on a local disk, and for the file's owner or root. Otherwise later writes go to the copy that was set aside.
- A plan doesn't restore a path again once it has recorded doing so, and only restores into the folder that it was made for. `plan` never replaces an existing file, and refuses to save a plan inside a backup.
- If `apply` is killed between moving a file in and recording that, and I delete the file before applying again, it may be restored again.
- If it's killed there and I then choose to keep the file, the next run says that it was restored and where the old one is set aside. That's only a failure if either has changed.
- A change of a file's owner, permissions or links while `apply` makes its last check counts as a change since the plan.
- `apply` refuses to start if the backups that it's given hold the live folder, are in the plan's set-aside folder, or hold a path that the plan could restore.
- The plan and the set-aside folder are private to whoever made them. Scans ignore `.set-aside-*` at the top of a tree, and the backups if they're inside the live folder.
- A file on another file system that's mounted inside the live folder can't be moved aside, so it's reported and left.
- `apply` and `plan` wait for a running `apply` on the same folder. Ctrl-C stops `apply` after the current file.
