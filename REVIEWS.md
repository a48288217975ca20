# Reviews

## 2027-01-08, after "Let a story name its standby"

All of this was tried through the built program:

- 600 random nights with late copy, corrections, cuts, named standbys and failing machines. A
  separate script followed each pointer and continuation, and compared the plates with the edition,
  and the paragraphs with the report. Nothing was wrong, and each night with good machines and
  standbys enough made press time.
- Odd copy (CR LF, byte-order marks, emoji, Japanese, Thai, long words, Latin-1, 48 MB), bad
  `standby` values, odd `--press` times, and paths with spaces or a leading hyphen.
- Links, the newsroom replaced in use, `--out` moved, a file that hangs, Ctrl-Z, `nohup`, SIGTERM, a
  stopped terminal, a full pipe, and machines that fail, hang or print 50 MB.
- Size, with instant machines: 1,000 pages on 250 plates took 11 s, and 9,999 on 10 took 36 s. 4,000
  on 1,000 were half done after 150 s, but no paper is that large.

### Bugs
In both, `width` is 40, `plate_seconds` and `spare_seconds` are 1, and each story has one space.

**1. A story is refused the standby that it names, and at the same moment it goes to a story that
names none.**

- Input: the plates are `[[1], [2], [3], [4]]`. The stories are council (page 1, 4 lines), fire
  (page 2, 10 lines), play (page 3, 10 lines) and final (page 4, 10 lines, `"standby": "clock"`).
  The standbys are clock (3 lines when set) and otters (8). Use `--press 6s` and a machine that
  sleeps 0.9 s. There's no copy at first. Council and fire come after 3.2 s, and the others never do.
- Right answer: the final gets the clock, and the play gets the otters. The ticket gives a story its
  standby "wherever that can be done". NOTES.md holds one back only if taking it could break rule 6,
  counting "all that are being replaced now". These two are given up together, one for each free
  machine, and use both standbys either way, so nothing is kept for the council story. With pages 3
  and 4 on one plate, the final does get the clock.
- What it did: "final is late, so otters takes its place", and at once "play is late, so clock takes
  its place". It released `clock (standby for play): page 3` and
  `otters (standby for final, in place of clock): page 4`.
- Likewise if the play names the otters and the final names none. The final takes the otters, and
  the play gets the clock, "in place of otters".

**2. A finished story is held over if its file is a link to another folder inside the newsroom.**

- Input: one plate, with final (page 1, 7 lines) and the standby otters (3 lines), and `--press 3s`.
  The finished story is wire/final.txt in the newsroom's folder, and copy/final.txt is a link to
  `../wire/final.txt`, or to its whole path.
- Right answer: the final runs. NOTES.md only rules out "a link that leads out of the newsroom's
  folder". The story does run if copy/ is itself a link to wire/.
- What it did: "final: the copy can't be read: access is denied", after a message about
  package.stet. It released the otters in the final's place, and exited with 0. A standby that's
  linked in that way stops the night from beginning.

### For the owner to decide
These follow README.md or NOTES.md, but each was seen, and could hurt.

1. **An edition can be lost that moving one standby would save.** Two 10-line stories are replaced,
   the first by an 8-line standby and the second by a 6-line one. The first then comes, with 4 s
   left and 1 s to a plate. A 6-line story never comes. Taking the first back, and passing each
   standby along, would fill every space. Nothing was taken back, and the edition wasn't released.
2. **A correction can lose the edition.** With no spare time, its plate was spoiled. Every page had
   a good plate, one of them from before the correction, but the edition wasn't released.
3. **Corrections can't use the spare time.** With 3 s spare, one came 4 s before press time, with a
   machine idle and 1 s to a plate. It was reported as too late, and the old version was released.
4. **A story can't be pulled,** as for a legal reason. With its file removed, it ran, though a
   standby fitted. The report says only "there is no copy", under "Changes left out".
5. **A correction to a standby is ignored, with no warning.** The old text was released.
6. **A copy/ that's a link to a share outside the newsroom doesn't stop the night.** Every story was
   finished, and every one was replaced. The progress and the report do say "access is denied".
7. **A word can be lost with no warning.** If a sentence is wrapped so that `MUST` is alone on a
   line, "He said that we MUST go on" is printed as two paragraphs, without that word.
8. **A mark with an invisible character beside it is printed.** `TRIM` before a zero-width space
   went on the page, and so did `MUST` after a byte-order mark, as where two files are joined.
9. **A machine's program that hands its work to the background counts as having made the plate.**
   It exited with 0, and the edition was released at once.
10. **Two delays come out of `spare_seconds`,** which matters if that's only a few seconds. A file
    that hung lost an edition with no spare time. A stuck machine that ignored SIGTERM lost one with
    three times `plate_seconds` (3 s), which is more than README.md advises.
