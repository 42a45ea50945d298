# Reviews

## 2027-01-07, at d71e081
I ran a caller of the package on the real disk, and found one bug.

### Bug: an idle writer commits into the middle of the journal when the file after its own is missing
**Input.** The cap is 1,000, and each entry takes 100 bytes. Writer A opens the journal, commits 10 entries and stays open. Writer B commits 15, which fill file 2 and half of file 3. Delete file 2, or move it away. A replay now fails with file 2 missing, as it should. Then A commits one more entry.

**The right answer** is file 3 at offset 500, where a newly opened writer puts it, or else a failure with `MissingFile`. A replay should still fail with file 2 missing. README.md says that only the newest file ever changes, and NOTES.md has rules 1, 6, 7 and 11, and says that entries are in the order of their commits.

**What it did.** The commit succeeded at file 2, offset 0, in a new 00000002.journal.
- A replay then succeeded with 16 entries, a salvage gave no gap, and `removals` was empty. Ten committed entries were gone, and only a seal from before showed it.
- A's entry came before five that were committed earlier. A replay from file 3 didn't have it, and a sealing that went on from a seal in file 3 left it out.
- Putting the real file 2 back overwrote A's committed entry, and the older seal then passed.

The same happens with nothing deleted: archive files 1 and 2, oldest first, copy file 1 back for an auditor, and let A commit before file 2 is back.

If file 1 has room, the entry goes there instead. With a cap of 1,050, A opens an empty journal, and B commits 25 entries and seals them. Move file 2 away, and A's entry of 50 bytes lands in file 1 at offset 1,000. With file 2 back, that seal is broken for good.

### For the owner to decide
README.md or NOTES.md allows each of these, but each could hurt a user. I saw them all.
1. **A lost sector costs a salvage the rest of its file.** In a file of 10,000 entries, zeroing bytes 1,024 to 1,535 gave 10 entries and a gap of 999,000 bytes, though 9,984 entries in it were sound. Flipping bytes 1,004 and 1,060 did the same. This is the open question in NOTES.md.
2. **An open deletes damage that looks like a crash, and doesn't keep the bytes.** A replay succeeds both before and after, and there's only a record to show for it. Should a repair keep what it removes?
   - Taking 1,000 bytes out of the text of an entry of 5,000, as a redaction might, made the next open delete it and the five whole entries of 100 bytes after it.
   - Zeroing the last byte of an entry of 513 bytes, at offset 0, made it delete that entry.
   - Zeros from byte 1,000 to the end of the file of 10,000 entries passed for one unfinished entry.
3. **An old record can hide a new loss.** After a repair had made removed-1-500-100, an entry of 100 bytes was committed there, zeroed and removed. `removals` was the same before and after.
4. **Without a seal, some losses don't show.** With file 2 of 3 cut to its first three entries, or with file 3 deleted, a replay and a salvage succeeded with no gap.
5. **A replay whose visitor appends can feed on its own entries until the file is full.** With a cap of 1 MiB and entries of 100 bytes, a visitor that logs one entry for each that it sees made 655 visits in a journal of 655 entries, but 10,485 in one of 656. Should a replay stop where the journal ended when it began?
6. **An open writer goes on committing after damage in its file.** Those commits succeed, though no replay can reach them, and the next open is refused. A salvage did give them.

### What else I tried, and found right
- 2,500 generated journals, against an independent model of the format, a salvage and the digest. They had entries around the size of a read, texts of NULs and of markers, and one changed byte in many entries.
- Three writing programs, killed about 1,100 times, beside replays, salvages, sealings and archiving. None of about 175,000 committed entries was lost or repeated, no file passed the cap, and every seal held.
- A disk error or a kill at the system calls of an open, a commit, a rollover and a repair (354 runs). I didn't try power cuts.
- An entry of over 4 GiB (at most 12 s for each call), 100,000 files (under 1 s), and caps of 0, 35, 36 and 37.
- Other files in the folder: names that resemble the journal's or aren't UTF-8, broken links, a pipe, and another journal inside it. A folder that's reached through a link works. A journal file that links outside the folder is denied, and so is the repair of one that links inside it.
