# Notes

## Open questions about the spec
- **A file that vanished between the last backup and the accident.** No backup can show whether a person deleted it that morning or the script did. So by default it's put to a person. `--missing` says that the script deleted files, and then one that the last backup before the accident still held is restored, even though a person may have deleted it in that gap.
- **How is a backup known to be complete?** The spec doesn't say, and a folder can't show it. So none is taken to be complete until `--complete` names it.
- **May a person overrule "never rolled back" or "stays deleted"?** The spec makes no exception, so the program refuses.

## Rules that must always hold
1. A healthy file that I edited after the accident is never rolled back, even if I edit it after the plan is made.
2. A file that I deleted before the accident stays deleted.
3. My file is never written off as deleted because an incomplete backup lacks it.
4. What's restored without asking me is the file's last good version, byte for byte.
5. Nothing that a restore displaces is lost, even if the program is killed or the power fails.
6. Backups are never changed, and my folder only changes when I apply a plan.
