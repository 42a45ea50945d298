# Notes

## Rules that must always hold
1. What I append is what I read back, in the same order, and two different entries never look alike on disk.
2. An entry is whole in one file. It's never split across two.
3. No file ever exceeds the cap, and a new file starts only when the next entry wouldn't fit.
4. An entry that's too large for any file is refused with its size, and nothing is written.
5. An append that I start is either committed or abandoned, and an abandoned one leaves no bytes on disk.
6. Once I'm told that an entry is committed, no crash, disk error or other writer loses it.
7. Damage is reported. It's never replayed as an entry, or repaired by deleting the entries after it.
