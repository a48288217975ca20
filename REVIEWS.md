# Reviews

## 2027-01-08, after "Let a story name its standby"

All of this was tried through the built program:

- 600 random nights with late copy, corrections, cuts, named standbys and failing machines. A
  separate script followed each pointer and continuation, and compared the plates with the edition,
  and the paragraphs with the report. Nothing was wrong, and each night with good machines and
  standbys enough made press time.
- Odd copy (CR LF, byte-order marks, emoji, Japanese, Thai, long words, Latin-1, 48 MB), bad
  `standby` values, odd `--press` times, and paths with spaces or a leading hyphen.
- Links, the newsroom replaced in use, `--out` moved, a file that hangs, Ctrl-Z, `nohup`, SIGTERM, a
  stopped terminal, a full pipe, and machines that fail, hang or print 50 MB.
- Size, with instant machines: 1,000 pages on 250 plates took 11 s, and 9,999 on 10 took 36 s. 4,000
  on 1,000 were half done after 150 s, but no paper is that large.

### Bugs
In both, `width` is 40, `plate_seconds` and `spare_seconds` are 1, and each story has one space.

**1. A story is refused the standby that it names, and at the same moment it goes to a story that
names none.**

- Input: the plates are `[[1], [2], [3], [4]]`. The stories are council (page 1, 4 lines), fire
  (page 2, 10 lines), play (page 3, 10 lines) and final (page 4, 10 lines, `"standby": "clock"`).
  The standbys are clock (3 lines when set) and otters (8). Use `--press 6s` and a machine that
  sleeps 0.9 s. There's no copy at first. Council and fire come after 3.2 s, and the others never do.
- Right answer: the final gets the clock, and the play gets the otters. The ticket gives a story its
  standby "wherever that can be done". NOTES.md holds one back only if taking it could break rule 6,
  counting "all that are being replaced now". These two are given up together, one for each free
  machine, and use both standbys either way, so nothing is kept for the council story. With pages 3
  and 4 on one plate, the final does get the clock.
- What it did: "final is late, so otters takes its place", and at once "play is late, so clock takes
  its place". It released `clock (standby for play): page 3` and
  `otters (standby for final, in place of clock): page 4`.
- Likewise if the play names the otters and the final names none. The final takes the otters, and
  the play gets the clock, "in place of otters".

**2. A finished story is held over if its file is a link to another folder inside the newsroom.**

- Input: one plate, with final (page 1, 7 lines) and the standby otters (3 lines), and `--press 3s`.
  The finished story is wire/final.txt in the newsroom's folder, and copy/final.txt is a link to
  `../wire/final.txt`, or to its whole path.
- Right answer: the final runs. NOTES.md only rules out "a link that leads out of the newsroom's
  folder". The story does run if copy/ is itself a link to wire/.
- What it did: "final: the copy can't be read: access is denied", after a message about
  package.stet. It released the otters in the final's place, and exited with 0. A standby that's
  linked in that way stops the night from beginning.

### For the owner to decide
These follow README.md or NOTES.md, but each was seen, and could hurt.

1. **An edition can be lost that moving one standby would save.** Two 10-line stories are replaced,
   the first by an 8-line standby and the second by a 6-line one. The first then comes, with 4 s
   left and 1 s to a plate. A 6-line story never comes. Taking the first back, and passing each
   standby along, would fill every space. Nothing was taken back, and the edition wasn't released.
2. **A correction can lose the edition.** With no spare time, its plate was spoiled. Every page had
   a good plate, one of them from before the correction, but the edition wasn't released.
3. **Corrections can't use the spare time.** With 3 s spare, one came 4 s before press time, with a
   machine idle and 1 s to a plate. It was reported as too late, and the old version was released.
4. **A story can't be pulled,** as for a legal reason. With its file removed, it ran, though a
   standby fitted. The report says only "there is no copy", under "Changes left out".
5. **A correction to a standby is ignored, with no warning.** The old text was released.
6. **A copy/ that's a link to a share outside the newsroom doesn't stop the night.** Every story was
   finished, and every one was replaced. The progress and the report do say "access is denied".
7. **A word can be lost with no warning.** If a sentence is wrapped so that `MUST` is alone on a
   line, "He said that we MUST go on" is printed as two paragraphs, without that word.
8. **A mark with an invisible character beside it is printed.** `TRIM` before a zero-width space
   went on the page, and so did `MUST` after a byte-order mark, as where two files are joined.
9. **A machine's program that hands its work to the background counts as having made the plate.**
   It exited with 0, and the edition was released at once.
10. **Two delays come out of `spare_seconds`,** which matters if that's only a few seconds. A file
    that hung lost an edition with no spare time. A stuck machine that ignored SIGTERM lost one with
    three times `plate_seconds` (3 s), which is more than README.md advises.

## 2027-01-08, a second look at the same program

This looked where the review above didn't, again through the built program:

- Corrections that are taken back, or saved over while they wait for time. A plate that neither
  machine can make, a machine that's dead from the start, and one that recovers.
- A night with a real plate time: 200 stories on 25 plates, 30 s to a plate, and 14 minutes to
  press. It was released on time, memory stayed at 6 MB, and no files or threads piled up.
- Four runs at once on one `--out` (just one began, in each of 40 tries), `--out` inside the
  newsroom or through a link, and plans that are cut short, doubled or have a key twice.
- Output that's closed, full or sent to one file, a refused link while progress is unread,
  `timeout`, closing the terminal, SIGKILL (the machines stop too), and SIGCHLD ignored or blocked.
- Copy that looks like a continuation, the same copy twice, Persian, soft hyphens, UTF-16, and other
  kinds of line break.

I saw no breach of SPEC.md's three rules.

### Bugs
In each, `width` is 40, `spare_seconds` is 1, and each story has one space of 5 lines.

**1. One plate that the machines refuse keeps the good plates from being made, and that can lose the
edition.**

- Input: six plates of one page, with a story on each, all finished at the start. `plate_seconds` is
  1, with `--press 10s`. The machine is `grep -q BAD "$2" && exit 1; sleep 0.8`, like one that
  refuses a character that it can't set. Page 1's story says BAD, and is corrected after 7.5 s.
- Right answer: the five good plates are made in the meantime, and the edition is released. Both
  machines work, and one plate fits in the 2.5 s that are left. It is released if the bad story is
  on page 6.
- What it did: it made plate 2, and gave plate 1 to the machines 15 times. Plates 3 to 6 weren't
  tried until after the correction. The edition wasn't released, and it exited with 1.

**2. If two corrections on one plate are both taken back, both are printed, and the right plate is
thrown away.**

- Input: the plates are `[[1], [2]]`, with fire and vote on page 1, final on page 2, and a 3-line
  standby. `plate_seconds` is 2, with `--press 10s` and a machine that sleeps 1.8 s. The final never
  comes. At first, fire says "Two hurt." and vote says "Won by 9." After 2.5 s they're corrected to
  "Two dead." and "Won by 90." After 7 s, both files are put back exactly as they were.
- Right answer: "Two hurt." and "Won by 9." run, on plate-1-try-1, which is already made. NOTES.md
  only leaves a correction out "if the plates that it needs can't be made in time", and these need
  none. It also says that an old plate is "used after all if the correction is taken back". That
  does happen if only fire is corrected and put back.
- What it did: it said "the copy came too late" of both, released "Two dead." and "Won by 90." on
  plate-1-try-2, and listed plate-1-try-1 as wasted. Likewise if the two are on different pages of
  the plate, and are put back 0.6 s apart.

**3. A correction that's waiting for time is lost if its file is then removed or unfinished.**

- Input: four plates of one page, with a story on each, all finished at the start. `plate_seconds`
  is 3, with `--press 8s` and a machine that sleeps 1 s. Fire, on page 1, says "Two hurt." After
  0.2 s it's corrected to "Two dead.", and the progress says that this came too late. After 0.65 s
  its `ENDS` is removed, as by a reporter who goes on writing, or else its file is.
- Right answer: "Two dead." runs. NOTES.md says that when a file or its last line is removed, "the
  last finished version runs", and that a correction "goes in after all if time comes free". It does
  go in, after 2 s, if the file is left alone.
- What it did: it released "Two hurt.", with 6 s left and both machines idle. The report has "fire:
  the copy doesn't end with ENDS" or "fire: there is no copy", and nothing about the finished
  correction.

### For the owner to decide
These are beside the ten above. Each was seen, and could hurt.

1. **A machine that's been dead all night can lose the edition.** Machine 2 failed its first plate,
   and wasn't tried again until the last safe moment, which was reckoned for two machines. Eight
   plates were waiting for late stories, and machine 1 had stood idle for nearly 5 s. The edition
   wasn't released, with three times `plate_seconds` (3 s) to spare.
2. **A machine that's out isn't tried again while the other works,** and the editor can't put it
   back. One failed twice at the start, and was then good. Three stories were replaced that came in
   time for two machines.
3. **A second Ctrl-C loses the report,** if it comes while a machine is still cleaning up. With two
   0.3 s apart, there was no report.txt, and so no list of the plates made or wasted.
4. **A headline on two lines can cost a story its first paragraph.** The second line counts as that
   paragraph. With `max_cut` 5, all that ran was "MINISTER DENIES THAT HE" and "took the money". The
   report does list the cut.
5. **Capitals can change a headline's meaning, with no warning.** "50 µg" was printed as "50 ΜG",
   with a Greek capital that reads as milligrams.
6. **Marks are printed if a file mixes its line breaks.** Among ordinary ones, a lone CR or U+2029
   counts as a space, so "One. TRIM Two. ENDS" went on the page. A file with only CRs is reported as
   not ending with ENDS, though it does.
7. **A slip in the filing or the plan goes to press with no warning.** One story saved under two
   names ran twice, once under the other's pointer. A page with no story was released blank.
