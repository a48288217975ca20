# Notes

## Open questions
None.

## Rules that must always hold
1. Every continuation and pointer in a released edition leads to the right story on the right page.
2. A late story is replaced only by a standby that fits its space.
3. The edition is released only when every plate carries the current version of its pages.
4. Every paragraph of a story that runs is either printed whole and in order, or listed in the
   report as cut. No story runs twice.
5. No story is given up while there's still time to wait for it.
6. If the machines keep to their time, there's time for every plate at the start, and there are
   standbys for the late stories, then the edition makes press time.
7. Every plate that's started is reported, as one for the press or as wasted.
8. A reporter's ENDS, TRIM or MUST line, as defined below, is never printed.
9. The night never stalls on hung copy, unread progress, or a working machine that's left out.
10. A replacement is only undone by taking the story back, as below. Rules 1 to 3 still hold then.
11. No story loses its headline, its first paragraph, a MUST paragraph or more than its limit, and
    one that fits loses nothing. Rules 1 to 3 still hold after any cut.
12. Each story is taken in from its own file, as that look at the copy found it.
13. In a released edition, a replaced story has the standby that it names, if it names one, or else
    the report says that it hasn't.
14. A plate that keeps failing never keeps the others from being made.
15. A finished correction that fits is only left out if it needs a plate for which there's no time,
    or newer copy replaces it.

## Other rules
- The edition is released as soon as it's ready. It doesn't wait for press time in case of
  corrections.
- After press time, no plate is chosen and no story is replaced. The edition is still released if
  the program was held up, as by a slow file or Ctrl-Z, and then finds every plate made.
- Reading the copy and saving a plate's file aren't in the schedule. The editor allows for them in
  `spare_seconds`, or rule 6 can fail. If the `--out` disk hangs, the night waits for it.
- A night that was stopped doesn't carry on. A new run makes every plate again.
- A signal that comes before the last look at the copy is over stops the release, even if every
  plate is made.
- The last safe moment is when a free machine can no longer stay idle, less up to half a second.
  Then just one plate's late stories are replaced: those of the plate that has fewest, and in a tie,
  of the last in the plan. If the standbys can't cover all of a plate's, it's passed over.
- While one machine's last plate has failed and the other's hasn't, the last safe moment and the
  time for corrections are reckoned by the other alone. Taking a story back still counts on both.
- That failed machine still gets plates, and one that it's making isn't owed. It counts again once
  it has made one. A story is only given up for it if the other can no longer make every plate by
  the start of the spare time.
- Of the plates that are ready, the one whose present version has failed least often goes first. In
  a tie it's the first in the plan, except that a front page that's being made early goes last. A
  try whose program couldn't be started counts against the machine, and not the plate.
- At the last safe moment, a plate that has failed twice also waits behind plates that standbys can
  complete. It's still tried whenever a machine would otherwise be idle.
- A late story gets the standby that it names, if that's unused, fits and can be spared.
- Otherwise it gets the longest unused standby that fits, or the first listed of equal ones. It
  passes over those that awaited stories name, if another fits and can be spared. The rest of its
  space is left blank.
- A standby can be spared unless taking it could break rule 6: some of the awaited stories could
  have a fitting standby each, along with all that are being replaced now, and then they couldn't.
  The longest that fits can always be spared.
- So a story doesn't get the standby that it names if that could lose the edition, even if the story
  that it's kept for then comes. This is judged one plate at a time: only that plate's stories count
  as being replaced now, even if another plate's are replaced a moment later.
- Of the stories that are replaced for one plate, those that can have the standbys that they name go
  first, and then the rest, each in the plan's order.
- A story's `standby` has to be one of the plan's `standbys`, so `null` is refused. One that's too
  long for the story is accepted, and is still passed over while the story is awaited.
- No story is taken back, and no standby is moved, just so that a story can have the one it names.
- A late story that no standby fits is awaited until press time, and the edition isn't released
  without it. No standby is cut, and no page goes out with a hole for it.
- A story can be given up while its plate waits for another that has no standby, so that the front
  page that points to it is ready.
- A finished story can't be pulled by removing its file or its last line. The last finished version
  runs, unless another replaces it.
- A story's file that doesn't answer within a second can't be read, for that look at the copy. The
  story is late, or its earlier version stands. Files that hang share that second, and later looks
  don't wait for one until it has answered. It's then read afresh.
- A read that's stuck is tried again after 2 s, then 4 s and so on, so a file that's saved over a
  stuck one may take that long to be seen. A lease doesn't delay it like that.
- Copy can't be read through a link that leads out of the newsroom's folder.
- A no-break space is set as an ordinary one. Copy with a control character, or an invisible mark of
  direction, counts as late until it's filed without it.
- A replaced story is taken back when its latest copy is finished and fits, freeing its standby
  would let more of the awaited stories have a fitting standby each, and the plates then needed can
  be made by press time, spare time included. That's judged at each look, and not while its file
  can't be read.
- Of several such stories, the first in the plan is taken back, and the others are judged afresh.
  Its standby becomes unused, has its old place in the list, and is given out as usual.
- A line that says only `TRIM` or `MUST`, in capitals, is blank wherever it stands, even after the
  last `ENDS`. It marks the next paragraph, if there is one. A paragraph with both marks is MUST.
- In telling whether a line of copy or of a standby is blank, or says only `ENDS`, `TRIM` or `MUST`,
  U+00AD, U+200B to U+200D, U+2060 and U+FEFF are ignored. Other lines keep them.
- A line ends at LF, with any CRs just before it, or at any other CR, U+000B, U+000C, U+0085, U+2028
  or U+2029.
- Copy that's too long loses its TRIM paragraphs, last first, and then its unmarked ones, last
  first, until it fits. Then each TRIM paragraph that there's room for is put back, first to last.
  No paragraph is passed over for a shorter one further up, even to save the story, since that could
  leave a later one unexplained. It's for the reporter to allow, with TRIM.
- A story's limit is its own `max_cut`, or else the plan's, or else 0. It counts printed lines, of
  unmarked paragraphs only. A `max_cut` of `null` is refused.
- If copy can't be cut to fit, or would pass its limit, nothing is cut. It's too long by its uncut
  length, and counts as late until it's filed again.
- Copy that can be cut to fit counts as fitting, at once, and each filing is cut afresh. A
  correction that changes only what's cut needs no plate, so it's never too late.
- Progress gives the lines that were cut, TRIM ones included, each time that a cut version goes on
  the pages. The report lists what's cut from the versions that are on the pages at the end.
- The front page is made before the stories that it points to are in, if there's time to make it
  again.
- A correction is left out if the plates that it needs can't be made in time. The earlier version
  stands, and is the current one. The correction goes in after all if time comes free before the
  edition is released.
- A correction goes on waiting, whatever happens to its file, until newer copy is filed that's
  finished and fits. If it goes in, "Changes left out" says what's wrong with the file. If it never
  does, that says "the copy came too late".
- Waiting corrections are judged together, after each look at the copy and after a story is taken
  back. So several go in if between them they bring a plate back to a version that's made or being
  made. Where there isn't time for all, the first in the plan goes first.
- A plate that goes out of date while it's being made is finished, unless the night ends first. It's
  used after all if the correction is taken back.
- A machine is stopped after twice `plate_seconds`. After any failure, it gets no other plate until
  `plate_seconds` after it started that one. Of two free machines, the one with fewer failures in a
  row goes first, or between equals, machine 1.
- Two failures in a row put a machine out, unless the other has failed twice in a row too. Then the
  one that's out comes back as its equal, and neither counts as more than one failure behind.
  Neither is put out again until one has made a plate. The other's next failure then puts it out.
- A machine that's out also comes back if its last plate has failed twice and hasn't been made
  since, more than one plate is owed, and the other can't make them all by press time. That's for
  rule 14.
- No plate is wasted by a machine whose program couldn't be started. That can still happen, as when
  it's removed during the night, or is a script whose `#!` line is wrong.
- Progress that isn't being read is kept, and is shown in order once it is. At the end, what's left
  is dropped if none is read for 5 s, or after 1 s if a signal stopped the night.
- The edition and the report are saved first. The report is then printed, after the progress. If
  standard output is a stopped terminal, the program waits to print it, and only then exits.
- A plate file that can't be written is tried again until press time.
- A headline is printed in capitals. In a pointer, a standby's is shortened to fit with an ellipsis.
- A story has at most one space on a page, and one that starts on page 1 can't have a pointer.
- A name is 1 to 20 lower-case letters, digits or hyphens. `width` is 40 to 1,000, a space is 3 to
  10,000 lines, a page's number is at most 9,999, and each time in the plan is at most a day.
