# Notes

## Rules that must always hold
1. What I append is what I read back, in the same order, and two different entries never look alike on disk.
2. An entry is whole in one file. It's never split across two.
3. No file in the folder ever exceeds the cap, however many records there are, and a new journal file starts only when the next entry wouldn't fit.
4. An entry that's too large for any file is refused with its size, and nothing is written.
5. An append that I start is either committed or abandoned, and an abandoned one leaves no bytes on disk. If a failed write can't be taken back, even just because that takes over 5 s, I'm told that it's in doubt.
6. Once I'm told that an entry is committed, or I'm given a seal, no crash, power cut, disk error or other writer loses that entry or breaks that seal, so long as nobody deletes journal.lock during a commit.
7. Damage is reported. It's never replayed or salvaged as an entry, and a repair never deletes an entry that's still whole. So a salvage never searches for the next entry, since a text can quote one, and after a header that it can't recover the gap runs to the file's end.
8. No repair removes a byte without a record that covers it, whatever crash, power cut or disk error interrupts it, and the journal never changes or deletes a record.
9. A check never passes if an entry has been changed, moved, added or removed in the stretch that it checks, short of a SHA-256 collision.
10. A sealing never calls a sound seal broken.
11. A salvage gives every entry that a replay would, in the same order and at the same position. If it succeeds and the files don't change meanwhile, each byte of the files that it covers is in exactly one of its entries or gaps.
12. A commit goes after every entry that's in the folder, and changes no journal file but the newest, whichever older files are missing or have been copied back. A writer that's already open needn't see a file that's put in by hand past a missing number, or cope with an old copy of journal.lock.
13. The monthly round in README.md never replaces an archived file.

Rule 7 has two exceptions, and the first is also the one exception to rule 6:
- Damage that looks just like a crash is taken for one. The entries that it covers are removed, and rule 8 leaves a record of that. A seal that covered them is broken by that damage.
- Damage that leaves a whole entry just where one should start isn't seen there. So if bytes are taken out or put in, and that moves an entry which another's text quotes to such a place, it's read as if it had been committed.

## Other rules
### Crashes and repairs
- The end of the newest file is taken for a crash if whatever is left of its first four bytes is an entry's marker, and either it stops early, or all that it has in one 512-byte sector is zeros, every byte of a checksum before that sector is right, and no later entry is found. One changed byte can look so, as when it zeroes the last nonzero byte that the entry has in a sector, or the entry's text fills a sector with NULs. So can zeros from an entry's start to the end of the file, however many committed entries they cover.
- A power cut whose leftovers read as damage stops the journal until someone steps in, which is better than deleting real damage. That happens if it loses an entry's header and that entry's text quotes another, or if the disk leaves anything but zeros in a lost sector.
- An entry whose commit a crash interrupted is kept if it's whole, as one that's in doubt is. A repair that removes nothing makes no record.
- A repair needs room for a copy of the newest file, and until it's done journal.lock may hold one byte. A power cut during the copy can leave that as a hidden file, which the journal ignores and may never remove.
- If a record can't be made, the open, commit or sealing fails with the disk's error, and the bytes stay. A repair that's interrupted later may leave a record of bytes that are still there, until the next repair.

### Writers
- A reservation doesn't hold space on the disk, so its commit can still fail. If that's a rollover, it may leave the new file empty, and the next entry goes there.
- An open that's refused for damage leaves the file as it is. A writer that's already open only rereads the file for a repair, and is then refused too. Until then its commits succeed, though only a salvage can reach them. Opens and commits don't read older files, except that an open measures any that's a link.
- A commit leaves its file's number in journal.lock, as 8 bytes. The next only lists the folder if that note is gone or out of date, as it is after a repair, or after a commit that failed before its write. A journal.lock of any other size but 0 calls for a repair.
- The cap can be raised between runs, or lowered as far as the largest file. A writer that's still open with a lower cap fails with the reason `:too_large` when it has to read a file that's over that cap.
- A program that was built with a version of the package from before records ignores them, and makes none when it repairs. One from before the note in journal.lock takes that for an interrupted commit, and makes a repair that removes nothing.

### Readers
- A replay or a salvage that runs during a commit may see that entry, even if its sync then fails and it's taken back. It's then the last entry that it sees.
- To judge damage, a replay or an open reads the rest of that file into memory. A salvage only hands over a gap once it has found where that ends, so a disk error can come in its place.

### Files
- A folder with no journal files replays and salvages as no entries, and a journal that's opened there starts again at file 1. Files with other names are ignored.
- An open refuses a linked file that's over the folder's own limit with the reason `:too_large`, as a replay does, since it can't be read to be measured. It ignores an older file's link that leads to nothing that it can read in the folder.
- When the monthly round archives a link, it leaves the file that the link led to.

### Seals
- Sealing looks for the journal's end from the earlier seal's, or from its writer's if that's later. It only reads what that seal covers if it has to repair, or what follows isn't whole entries. Then damage anywhere in the newest file stops it.
- Sealing fails as damaged if entries that its writer knows of are gone, even where a replay would take that for a crash. It also does if the earlier seal now ends in the middle of an entry. If that seal's file is shorter than its offset, it names the seal as broken instead.
- A check trusts its start even if that file is now shorter than the start's offset. It needs no file for a seal that ends where the one ahead of it does. It stops at the first broken seal, missing file or disk error that it meets, oldest first.
- A seal's text is only judged by its form, so numbers that no journal could give make a broken seal, and not a refused text. But a count or a file number over the largest Int is refused, as is an offset over 2^56.
