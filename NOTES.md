# Notes

## Open questions about the spec
- **A file that vanished between the last backup and the accident.** No backup can show whether a person deleted it that morning or the script did. So by default it's put to a person. `--missing` says that the script deleted files, and then one that the last backup before the accident still held is restored, even though a person may have deleted it in that gap.
- **How is a backup known to be complete?** The spec doesn't say, and a folder can't show it. So none is taken to be complete until `--complete` names it.
- **May a person overrule "never rolled back" or "stays deleted"?** The spec makes no exception, so the program refuses.

## Rules that must always hold
1. A healthy file that I edited after the accident is never rolled back, even if I edit it after the plan is made.
2. A file that I deleted before the accident stays deleted.
3. My file is never written off as deleted because an incomplete backup lacks it.
4. What's restored without asking me is the file's last good version, byte for byte.
5. Nothing that a restore displaces is lost, even if the program is killed or the power fails.
6. Backups are never changed, and my folder only changes when I apply a plan.

## Other rules
- "During the accident" goes by a file's modification time. `--to` includes all of the day, minute or second that it names.
- A backup counts as from before the accident only if all the time that its name covers is, and nothing in it was modified during the accident.
- Two backups whose names don't say which is earlier are refused. Undated folders and links among the backups are skipped with a warning.
- A backup that isn't known to be complete may have cut a file short. If its copy is smaller than the good one before it, a person chooses, unless the next copy agrees and isn't empty. A cut that leaves the copy no smaller isn't noticed.
- New contents under a time that's before the accident, and no later than the last good version's, are always a sign of damage. A person chooses.
- A healthy file that was edited on top of the damage is left, and pointed out.
- A file that was deleted after a backup saw it damaged is put to a person.
- Renames aren't followed: the old name is missing and the new one is new.
- Regular files and symbolic links are restored. Empty folders, special files and changes to permissions alone aren't, and hard links come back as separate files.
- A restored file has its backup's modification time, and the permissions of the file that it displaces. A missing file or folder gets the backup's permissions, and a file's other extended attributes aren't brought back.
- A file that a program has open for writing isn't replaced. Linux can only tell on a local disk, and for the file's owner or root. Otherwise later writes go to the copy that was set aside.
- A plan restores each path at most once, and only into the folder that it was made for. `plan` never replaces an existing file.
- The plan and the set-aside folder are private to whoever made them. Scans ignore `.set-aside-*` at the top of a tree, and the backups if they're inside the live folder.
- A file on another file system that's mounted inside the live folder can't be moved aside, so it's reported and left.
- `apply` and `plan` wait for a running `apply` on the same folder. Ctrl-C stops `apply` after the current file.
