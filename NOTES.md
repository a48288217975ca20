# Notes

## Open questions
None.

## Rules that must always hold
1. Every continuation and pointer in a released edition leads to the right story on the right page.
2. A late story is replaced only by a standby that fits its space.
3. The edition is released only when every plate carries the current version of its pages.
4. Every paragraph of a story that runs is either printed whole and in order, or listed in the
   report as cut. No story runs twice.
5. No story is given up while there's still time to wait for it.
6. If the machines keep to their time, there's time for every plate at the start, and there are
   standbys for the late stories, then the edition makes press time.
7. Every plate that's started is reported, as one for the press or as wasted.
8. A reporter's ENDS, TRIM or MUST line, as defined below, is never printed.
9. The night never stalls on hung copy, unread progress, or a working machine that's left out.
10. A replacement is only undone by taking the story back, as below.
11. No story loses its headline, its first paragraph, a MUST paragraph or more than its limit, and
    one that fits loses nothing.
12. Each story is taken in from its own file, as that look at the copy found it.
13. In a released edition, a replaced story has the standby that it names, if it names one, or else
    the report says that it hasn't.
14. A plate that keeps failing never keeps the others from being made. Failures are counted for each
    version of a plate.
15. A finished correction that fits is only left out if it needs a plate for which there's no time,
    or newer copy replaces it.

## Other rules
These are the ones that neither SPEC.md nor README.md gives.

### The plan
- A name is 1 to 20 lower-case letters, digits or hyphens. `width` is 40 to 1,000, a space is 3 to
  10,000 lines, a page's number is at most 9,999, and each time in the plan is at most a day.
- A story has at most one space on a page, and one that starts on page 1 can't have a pointer.
- A `max_cut` or a `standby` of `null` is refused. A `standby` that's too long for its story is
  accepted, and other stories still pass it over while that story is awaited.

### Reading the copy
- A story's file can't be a link that leads out of copy/, or a standby's out of standby/, even
  within the newsroom. Neither folder can be a link that leads out of the newsroom.
- A story's file that doesn't answer within a second can't be read, for that look at the copy. Files
  that hang share that second, and later looks don't wait for one until it has answered. It's then
  read afresh.
- A read that's stuck is tried again after 2 s, then 4 s and so on, so a file that's saved over a
  stuck one may take that long to be seen. A lease doesn't delay it like that.
- A story whose file can't be read is late, unless it's already in. One that's in can't be pulled by
  removing its file or its last line. The last finished version runs, unless another replaces it.
- A line ends at LF, with any CRs just before it, or at any other CR, U+000B, U+000C, U+0085, U+2028
  or U+2029.
- In telling whether a line of copy or of a standby is blank, or says only `ENDS`, `TRIM` or `MUST`,
  U+00AD, U+200B to U+200D, U+2060 and U+FEFF are ignored. Other lines keep them.
- A line that says only `TRIM` or `MUST`, in capitals, is blank wherever it stands, even after the
  last `ENDS`. A paragraph with both marks is MUST.
- A no-break space is set as an ordinary one. Copy with a control character, or an invisible mark of
  direction, counts as late until it's filed without it.
- A headline is printed in capitals. In a pointer, a standby's is shortened to fit with an ellipsis.

### Cuts
- Paragraphs go only until the copy fits, and TRIM ones are put back first to last. No paragraph is
  passed over for a shorter one further up, even to save the story, since that could leave a later
  one unexplained. It's for the reporter to allow, with TRIM.
- Each filing is cut afresh, and counts as fitting at once if it can be cut to fit. If it can't,
  it's too long by its uncut length.
- Progress gives the lines that were cut, TRIM ones included, each time that a cut version goes on
  the pages. The report lists what's cut from the versions that are on the pages at the end.

### Corrections
- Waiting corrections are judged together, after each look at the copy and after a story is taken
  back, until the edition is released. Several go in if between them they bring a plate back to a
  version that's made or being made, and one that changes only what's cut needs no plate. Where
  there isn't time for all, the first in the plan goes first. While one waits, the earlier version
  is the current one. It goes on waiting if its file is removed or spoiled. If it then goes in,
  "Changes left out" says what's wrong with the file, and if it never does, that says "the copy came
  too late".

### Late stories and standbys
- The last safe moment is when a free machine can no longer stay idle, less up to half a second.
  Then just one plate's late stories are replaced: those of the plate that has fewest, and in a tie,
  of the last in the plan. If the standbys can't cover all of a plate's, it's passed over.
- Of the stories that are replaced for one plate, those that can have the standbys that they name go
  first, and then the rest, each in the plan's order. Of equally long standbys, the first listed is
  given. The rest of its space is left blank.
- A story only gets the standby that it names, or passes over those that others name, if the one
  that it would take can be spared. The longest that fits always can. Another can't if taking it
  could break rule 6: some of the awaited stories could have a fitting standby each, along with all
  that are being replaced now, and then they couldn't. That holds even if the story that it's kept
  for then comes. Only one plate's stories count as being replaced now, even if another plate's are
  replaced a moment later.
- A late story that no standby fits is awaited until press time, and the edition isn't released
  without it. Another story can be given up while its plate waits for that one, so that the front
  page that points to it is ready.
- A replaced story is taken back just when its latest copy is finished and fits, freeing its standby
  would let more of the awaited stories have a fitting standby each, and the plates then needed can
  be made by press time. That counts on the spare time, and on any machine that isn't out. It's
  judged at each look, and not while the story's file can't be read. Of several such stories, the
  first in the plan is taken back, and the others are judged afresh. Its standby becomes unused, and
  has its old place in the list.

### Plates
- The front page is made before the stories that it points to are in, if there's time to make it
  again.
- Of ready plates that have failed equally often, the first in the plan goes first, except that a
  front page that's being made early goes last. At the last safe moment, a plate that has failed
  twice also waits behind plates that standbys can complete. It's still tried whenever a machine
  would otherwise be idle.
- A plate that goes out of date while it's being made is finished, unless the night ends first.
- A plate file that can't be written is tried again until press time.
- A try whose program couldn't be started counts against the machine, and not the plate, and wastes
  no plate. That can happen if the program is removed during the night, or is a script whose `#!`
  line is wrong.

### Machines
- A machine is stopped after twice `plate_seconds`. Of two free machines, the one with fewer
  failures in a row goes first, or between equals, machine 1.
- A machine that fails is trusted less, by stages, until it has made a plate:
  - **It rests.** After any failure, it gets no other plate until `plate_seconds` after it started
    that one.
  - **It's in doubt** while its last plate has failed and the other's hasn't. It isn't counted on
    for the last safe moment or for corrections, but it still gets plates, and one that it's making
    isn't owed. A story is only given up for it if the other can no longer make every plate by the
    start of the spare time.
  - **It's out** after two failures in a row, unless the other has failed twice in a row too.
  - **It comes back if the other fails twice in a row,** as its equal, and neither counts as more
    than one failure behind. Neither is put out again until one has made a plate. The other's next
    failure then puts it out.
  - **It also comes back,** for rule 14, if its last plate has failed twice and hasn't been made
    since, more than one plate is owed, and the other can't make them all by press time.

### The end of the night
- The edition is released as soon as it's ready. It doesn't wait for press time in case of
  corrections.
- After press time, no plate is chosen and no story is replaced. The edition is still released if
  the program was held up, as by a slow file or Ctrl-Z, and then finds every plate made.
- Reading the copy and saving a plate's file aren't in the schedule, so rule 6 can fail unless
  `spare_seconds` allows for them. If the `--out` disk hangs, the night waits for it.
- A signal that comes before the last look at the copy is over stops the release, even if every
  plate is made. A night that was stopped doesn't carry on, and a new run makes every plate again.
- Progress that isn't being read is kept, and is shown in order once it is. At the end, what's left
  is dropped if none is read for 5 s, or after 1 s if a signal stopped the night.
- The edition and the report are saved first. The report is then printed, after the progress. If
  standard output is a stopped terminal, the program waits to print it, and only then exits.
