# Notes

## Open questions
- **Is an entry just an actor, a change and a time?** SPEC.md says "such as". It has those three for now, and anything else can go in the change's text.
- **Should the caller have to state the cap?** A granted folder doesn't tell its limit, so `open` takes the cap too. It lowers the folder's limit to the cap, and refuses a cap that's above that limit.
- **What if the disk won't let a failed write be taken back?** Then "no bytes on disk" can't be kept. The commit fails with `InDoubt`, and the next open or commit keeps the entry if it's whole, and otherwise removes it. An append that a crash interrupts is settled in the same way.
- **May the end of the newest file be deleted when it looks like a crash?** It is for now, if whatever is left of its first four bytes is an entry's marker, and either it stops early, or all that it has in one 512-byte sector is zeros, every byte of a checksum before that sector is right, and no later entry is found. Damage that looks just like that is taken for a crash too. Even one changed byte can look so, as when it zeroes the last nonzero byte that the entry has in a sector, or the entry's text fills a sector with NULs. So can zeros from an entry's start to the end of the file, however many committed entries they cover, even all of that file's. In each case a crash could leave the very same bytes, and so rules 6 and 7 have this exception. The alternatives are to sync the lock file's mark before each write and only excuse a marked file, which takes a second sync for each commit, or to keep the removed bytes in a separate file.
- **May a power cut stop the journal until someone steps in?** It can for now, if it loses an entry's header and that entry's text quotes another header, which whoever supplies the text can arrange. So can a disk that leaves anything but zeros in a lost sector. Both are reported as damage, and nothing is lost. The alternative is to delete them, and with them any real damage that looks the same.
- **Should a replay be able to go on past damage?** It can't for now, so no call reads the rest of that file, even the entries that a writer which was already open has committed since. They're still on the disk. The alternative is a salvage call that searches for the next header, though it could mistake an entry that's quoted in a text for a real one.

## Rules that must always hold
1. What I append is what I read back, in the same order, and two different entries never look alike on disk.
2. An entry is whole in one file. It's never split across two.
3. No file ever exceeds the cap, and a new file starts only when the next entry wouldn't fit.
4. An entry that's too large for any file is refused with its size, and nothing is written.
5. An append that I start is either committed or abandoned, and an abandoned one leaves no bytes on disk.
6. Once I'm told that an entry is committed, no crash, disk error or other writer loses it.
7. Damage is reported. It's never replayed as an entry, and a repair never deletes an entry that's still whole.

## Other rules
- Entries are in the order of their commits. Their times are the caller's, and aren't checked.
- A reservation doesn't hold space on the disk, so its commit can still fail.
- A writer never waits for another, since that would need a timer as well as the folder.
- A replay that runs during a commit may see that entry, even if its sync then fails and it's taken back. It's then the last entry that the replay sees.
- A replay visits the entries before any damage, and then fails. To judge the damage, it or an open reads the rest of that file into memory.
- A writer refuses to open a journal whose newest file is damaged, and leaves that file as it is. One that's already open only rereads the file for a repair, and then refuses too. To go on, create an empty file with the next number. Writers don't read older files.
- A rollover whose write fails may leave the new file empty, and the next entry goes there.
- After an interrupted commit, the next writer replaces the newest file with a copy, and needs room for that. Until then journal.lock may hold one byte, and it's otherwise empty. A power cut during the copy can leave it as a hidden file, which the journal ignores and may never remove.
- The cap can be raised between runs. It can only be lowered as far as the largest file in the folder. A writer that's still open with a lower cap fails with the reason `:too_large` when it has to read a file that's over that cap.
- The newest file has to stay in the folder. If all are removed, a journal that's opened afterward starts again at 1.
- A folder with no journal files replays as no entries, and files with other names are ignored.
