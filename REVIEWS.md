# Reviews

## 2027-01-07, at d71e081
I ran a caller of the package on the real disk, and found one bug.

### Bug: an idle writer commits into the middle of the journal when the file after its own is missing
**Input.** The cap is 1,000, and each entry takes 100 bytes. Writer A opens the journal, commits 10 entries and stays open. Writer B commits 15, which fill file 2 and half of file 3. Delete file 2, or move it away. A replay now fails with file 2 missing, as it should. Then A commits one more entry.

**The right answer** is file 3 at offset 500, where a newly opened writer puts it, or else a failure with `MissingFile`. A replay should still fail with file 2 missing. README.md says that only the newest file ever changes, and NOTES.md has rules 1, 6, 7 and 11, and says that entries are in the order of their commits.

**What it did.** The commit succeeded at file 2, offset 0, in a new 00000002.journal.
- A replay then succeeded with 16 entries, a salvage gave no gap, and `removals` was empty. Ten committed entries were gone, and only a seal from before showed it.
- A's entry came before five that were committed earlier. A replay from file 3 didn't have it, and a sealing that went on from a seal in file 3 left it out.
- Putting the real file 2 back overwrote A's committed entry, and the older seal then passed.

The same happens with nothing deleted: archive files 1 and 2, oldest first, copy file 1 back for an auditor, and let A commit before file 2 is back.

If file 1 has room, the entry goes there instead. With a cap of 1,050, A opens an empty journal, and B commits 25 entries and seals them. Move file 2 away, and A's entry of 50 bytes lands in file 1 at offset 1,000. With file 2 back, that seal is broken for good.

### For the owner to decide
README.md or NOTES.md allows each of these, but each could hurt a user. I saw them all.
1. **A lost sector costs a salvage the rest of its file.** In a file of 10,000 entries, zeroing bytes 1,024 to 1,535 gave 10 entries and a gap of 999,000 bytes, though 9,984 entries in it were sound. Flipping bytes 1,004 and 1,060 did the same. This is the open question in NOTES.md.
2. **An open deletes damage that looks like a crash, and doesn't keep the bytes.** A replay succeeds both before and after, and there's only a record to show for it. Should a repair keep what it removes?
   - Taking 1,000 bytes out of the text of an entry of 5,000, as a redaction might, made the next open delete it and the five whole entries of 100 bytes after it.
   - Zeroing the last byte of an entry of 513 bytes, at offset 0, made it delete that entry.
   - Zeros from byte 1,000 to the end of the file of 10,000 entries passed for one unfinished entry.
3. **An old record can hide a new loss.** After a repair had made removed-1-500-100, an entry of 100 bytes was committed there, zeroed and removed. `removals` was the same before and after.
4. **Without a seal, some losses don't show.** With file 2 of 3 cut to its first three entries, or with file 3 deleted, a replay and a salvage succeeded with no gap.
5. **A replay whose visitor appends can feed on its own entries until the file is full.** With a cap of 1 MiB and entries of 100 bytes, a visitor that logs one entry for each that it sees made 655 visits in a journal of 655 entries, but 10,485 in one of 656. Should a replay stop where the journal ended when it began?
6. **An open writer goes on committing after damage in its file.** Those commits succeed, though no replay can reach them, and the next open is refused. A salvage did give them.

### What else I tried, and found right
- 2,500 generated journals, against an independent model of the format, a salvage and the digest. They had entries around the size of a read, texts of NULs and of markers, and one changed byte in many entries.
- Three writing programs, killed about 1,100 times, beside replays, salvages, sealings and archiving. None of about 175,000 committed entries was lost or repeated, no file passed the cap, and every seal held.
- A disk error or a kill at the system calls of an open, a commit, a rollover and a repair (354 runs). I didn't try power cuts.
- An entry of over 4 GiB (at most 12 s for each call), 100,000 files (under 1 s), and caps of 0, 35, 36 and 37.
- Other files in the folder: names that resemble the journal's or aren't UTF-8, broken links, a pipe, and another journal inside it. A folder that's reached through a link works. A journal file that links outside the folder is denied, and so is the repair of one that links inside it.

## 2027-01-07, at 92a896d
I looked where the review above didn't: README.md's own programs, linked journal files, time limits, power cuts, and a program that only seals. I found four bugs. The code hasn't changed since that review, so its bug is still open too.

### Bug 1: README.md's monthly round overwrites an archived file
**Input.** Build the round just as it's printed. Commit 25 entries of 100,000 bytes, and run it, which archives files 1 and 2. Put the first 300,000 bytes of file 1 back in the folder audit, as an interrupted copy for an auditor would, or anyone who can write there could. Run the round again.

**The right answer** is that archive/00000001.journal stays as it was, since it's the only copy of ten sealed entries.

**What it did.** It exited with 0 and printed nothing, and the archived file now had 300,000 bytes. Seven entries were gone for good, and the check of all the seals, which had passed, now failed.

It also happens if the folder audit is lost after the first round, and the journal starts again at file 1. After 35 new entries of that size, the round succeeded, and moved the new files 1 and 2 over the archived ones.

### Bug 2: with a journal file that's a link, a sound seal is called broken, and a commit can overwrite an entry
The cap is 1,000, and each link stays inside the folder. Replays, checks and opens all follow such a link.

**Input.** Commit 15 entries of 100 bytes, seal them, and commit 10 more. Move file 2 to the subfolder 2026, and leave a symbolic link to it under its old name. Seal again, going on from the first seal.

**The right answer** is the seal of all 25 entries, which a sealing from the blank seal gives. README.md says that `BrokenSeal` means that the journal doesn't hold what the seal stands for.

**What it did.** It failed with `BrokenSeal`, though a check of that same seal passed. The monthly round stops in the same way, with what reads as a report of tampering.

**A rarer input loses data.** Writer A commits an entry of 41 bytes and stays open, and writer B commits three of 100. Move file 1 to kept-on-the-second-shelf/00000001.journal, and leave a link to that path, which is 41 bytes long. Then A commits an entry of 100 bytes. It should go at offset 341, or fail (rule 6). It succeeded at offset 41, over B's first entry, and a replay then succeeded without that entry. There was no record. A first entry of 100 bytes and a path of 100 did the same.

Also, an open with a cap of 500 succeeded when file 1 was a link to a file of 1,000 bytes. Without the link, it fails with `FileOverCap`.

### Bug 3: a commit that runs out of time says that the disk failed
**Input.** Call `tasks.limit_waits(50ms, () => audit.append(entry))` on a sound disk whose sync takes 200 ms. I saw it on the real disk, with syncs delayed by strace, and on the simulated one.

**The right answer** is an `io.Error` with the reason `:busy`. README.md says that this is the reason when "the time ran out, and you can append the entry again", and that otherwise "the disk failed".

**What it did.** It failed with the reason `:other`, as a failing disk does, and the text `"00000001.journal": the system reported an error`. So a caller that retries on `:busy` drops the entry. A limit that had already run out did the same 200 times in 200, with no delay on the disk. Opens and sealings that were cut short in a repair often gave that text too. The entry was always taken back.

### Bug 4: a program that only seals gets slower as the file fills, and keeps writers out meanwhile
**Input.** The cap is 64 MiB. A and B open an empty journal, and file 1 then grows to 600,000 entries of 100 bytes (I filled it by repeating one entry's bytes). Then, 2,000 times, A commits one entry, and B seals, going on from the last seal.

**The right answer** takes about as long as when A does the sealing, which was 1 s in all, since each seal adds one entry.

**What it did.** It took 98 s. With 6,000,000 entries in the file, each of B's sealings took 500 ms, and each of A's 0.1 ms. A commit that's made meanwhile is refused as `:busy`. With 600,000 entries and one sealing a second, that was 87 commits in 1,853.

### For the owner to decide
README.md or NOTES.md allows each of these, or doesn't say, but each could hurt a user. I saw them all.
1. **Deleting journal.lock during a commit loses an entry.** It looks like a stale lock, and nothing says to leave it. With A's write delayed, I deleted it, and B committed and sealed. Both were told file 1, offset 100. B's entry was overwritten, and its seal was broken. A cleanup of empty files takes the lock file, and all the records too.
2. **One flipped byte stops every later monthly round,** if it's in entries that aren't sealed yet. Nothing newer is sealed or archived. Adding a blank seal for the next file to seals.txt got it going, but README.md doesn't say so, and the check of all the seals then stops at that blank seal.
3. **After a kill, a nearly full disk stops the journal.** A writer was killed before it wrote a byte. With 500,000 bytes in the newest file and 400,000 free, every open then failed as `:full`.
4. **A stray file with an 8-digit name takes over the journal.** With a backup of file 2 saved as 20270107.journal, a new writer committed into that backup, while an open one went on in file 2. Replays and sealings failed with file 3 missing.
5. **A replay can give an entry that was never committed.** One that ran during a failing sync gave the entry at file 3, offset 500, and another entry was then committed there. A reader that goes on from the last position that it saw would keep the first, and miss the second.
6. **A power cut can stop the journal until someone steps in.** That happened with a disk that leaves garbage in a torn write, and with a lost header whose entry quotes another. Whoever supplies an entry's text can put such a quote in it, in plain ASCII.
7. **Raising the cap in one program stops another that's open.** Once the newest file had passed the lower cap, that writer's commit failed as `:too_large`, and it couldn't open again.

### What else I tried, and found right
- About 125,000 generated histories on the simulated disk, which mix kills with power cuts, failed calls and lost caches. They included disks that sync as a Mac does, or that fail a sync but keep its bytes. No committed entry was lost, and every seal held.
- About 22,000 opens, commits, sealings, replays and checks on the real disk, under random time limits and cancels, some with slow syncs and renames. None gave a short answer as a whole one, kept a failed entry, or left the lock held.
- A writing task that was stopped 150 times by its CPU limit. None of 6,172 committed entries was lost.
- 33,000 replays beside 8,000 repairs, in a folder of 3,000 files, on ext4 and tmpfs. None missed the file that was being replaced.
- The earliest and latest times, and empty or odd texts. README.md's five programs all build in another project, and a monthly round works on an empty journal, and twice in a row.
