# Notes

## Open questions
SPEC.md is a brief, so these were decided without the owner.

- **What is a plate machine?** Here it's a program that the editor names. It gets a machine's number
  and a plate file, and exits with 0 once the plate is made.
- **Does a short standby fit?** Here it does, and the rest of its space is left blank.
- **What if no standby fits a late story?** The story is awaited until press time. If it doesn't
  come, the edition isn't released. Nothing is cut, and no page goes out with a hole for it.
- **Can a finished story be pulled?** Not by removing its file or its last line, since an editor
  does both for a moment as it saves. The last finished version runs, unless another replaces it.
- **Should a night that was stopped carry on where it left off?** Here it doesn't. A new run needs a
  new output folder, and makes every plate again.

## Rules that must always hold
1. Every continuation and pointer in a released edition leads to the right story on the right page.
2. A late story is replaced only by a standby that fits its space.
3. The edition is released only when every plate carries the current version of its pages.
4. A story runs whole or not at all, and no story runs twice.
5. No story is given up while there's still time to wait for it.
6. If the machines keep to their time, there's time for every plate at the start, and there are
   standbys for the late stories, then the edition makes press time.
7. Every plate that's started is reported, as one for the press or as wasted.
