# Notes

## Open questions
- **Should every swap of two names be a blind spot?** The kernel reports RENAME_EXCHANGE as two renames.
  If the watcher catches up between them, as it did in 29 of 150 tries, it lists no blind spot, and takes
  the names to be as they were. Listing it always would also list each real rename that's undone, or need
  another way to tell them apart. Either changes answers, so it's left as it is.

## Rules that must always hold
1. Only files that were captured with the same bytes count as matching, whatever the aliases. A file that
   vanished before it could be captured is listed as unseen, even if it's empty or set aside. The limit is
   a file that leaves no sign: one that never has a name, or that comes and goes in a new folder that shows
   no use. Those aren't listed.
2. Each capture belongs to at most one pair, and a pair has one file from each build.
3. A difference is called reordering only when both files hold exactly the same lines, equally often.
4. The report leads with the earliest pair that disagrees, of those that aren't set aside.
5. A capture holds what the file held when it closed or was changed by name, and never what was put
   there later. The limit is a write that the watcher doesn't see before the copy: through mmap, through
   another hard link, or after the file's removal.
6. A date or a path, even an alias, never hides another difference in the same file.
7. The watcher changes nothing in the work folders, not even a time, and has no right to write there. The
   limit is the access times that README.md gives.
8. A folder is never listed or counted as a file.
9. A change of time alone never hides a difference between two captured files. This reaches no further
   than the watcher can tell: where a change of time can't be told from a write, it's taken for one, and
   listed as unseen. So a version in doubt keeps its place if the other build has a version more for it,
   and so does an unseen version from a `touch -m` that opened the file.
10. Where both builds have a gap in a group of several temporary files, none of them is paired just for
    being alike. A build *has a gap* in a group of candidates if one of its own candidates there is
    unseen, or may be in one of its own blind spots. Every capture that this leaves unpaired, unless it's
    set aside, is listed as having no twin, and the builds are never then said to agree.
11. A disagreeing pair is set aside only if both of its files are left out, or every difference in it is
    expected. Unexplained bytes are never expected. Nothing that's set aside is counted as matching, and
    all of it is counted in the `Set aside:` paragraph.
12. No option changes which files are paired, not even `--alias`.
13. A write that the watcher hears of never leaves a captured name of that file matching on its old bytes
    alone. The limit is a link that's gone before it can be looked at, if the captured name goes too or
    shows no change. That link is still listed as unseen.
14. Where nothing was hidden, a file that ends up different in the two builds disagrees. Where a move or
    a blind spot may have hidden a file's latest version or name, its capture isn't paired with different
    bytes while its equal is left with no twin.

## Other rules
### Watching
- The volunteer starts the builds, once the watcher says that it's ready. The watcher runs no program,
  and stops at a signal.
- The store has to be new or empty, and outside the work folders, which have to be apart. Only its
  owner can read the copies, which have any holes filled in.
- Only regular files that are written, linked or moved in during the watch are compared. Untouched
  sources, symbolic links, pipes, permissions and file times aren't. A source whose time is set may be
  captured.
- A close with no write makes a version only if the bytes differ from the last capture, as after a write
  through mmap. So an empty placeholder or a plain `touch` adds none. A file that's removed while still
  open is unseen, and so is one that's moved out of the watched folders before its copy is done.
- Setting a captured file's time without opening it adds no version and nothing unseen. Changing its
  bytes that way, as by truncating it by name, makes a version. Until a copy shows which it was, the
  version is *in doubt*, and unseen.
- A write or a close through one name counts for each other name that the file has then, if the watcher
  has opened it by that name. Making or removing a link adds no version to the others. A new link and
  a write that comes before its copy make one version under the link's name.
- After a blind spot, or a write to a name that couldn't be opened, each captured file whose size or
  times have changed is treated as if its time had been set. All the writes that this finds are one version.
- A renamed file is reported under its last name, with all of its versions. Renaming a watched folder
  doesn't touch the files in it. But a move into a folder that isn't watched yet counts as a move out,
  so the captures keep their old names, and the files are found again under the new ones.
- A folder that can't be watched, dropped events and a removed work folder are blind spots. So is a
  folder whose name has passed to another by the time it's looked at, and one that's moved in with any
  sign of use. So is a rename that's undone before the watcher catches up, since RENAME_EXCHANGE looks
  the same. A work folder that's made again isn't followed.
- What a killed watcher had captured can still be reported, with a blind spot that says so.
- Rule 5 relies on asking the kernel whether a file still has a writer, which it only tells the owner
  or root. For another user's build, a copy may rarely catch a rewrite that has just begun.
- That question takes a lease for some microseconds. A build step that opens the same file for writing
  just then waits for it, or with O_NONBLOCK is told to try again.

### Pairing files
- A path that both builds used is paired with itself, even if it's a process id that they happened to
  share.
- A word in a path may be random if only one build used it, and it has a digit or at least six
  characters. Paths that differ only in such words are candidates, if one of those words has a digit
  or an inner capital, or is a UUID. A UUID is 8-4-4-4-12 hexadecimal digits in either case, and is one
  word, even if it touches another.
- A lone candidate in each build is a pair. Several are paired by equal contents in every version,
  then in the last, then by equal contents apart from dates and paths, then by rare words, and last by
  order, which the report calls a guess. Weak likeness and order aren't used if either build has a gap in
  the group. Likeness is weak if neither file shares a word with another of its build. Files that only
  end alike count as equal, even if both builds have a gap.
- A candidate counts as unseen if its last version is, leaving out those in doubt, or if all of them are
  in doubt. A blind spot that names no folder, as for dropped events, swapped names or a killed watcher,
  is a gap in every group of its build.

### Pairing versions
- A path's versions pair in order, and files that were renamed to it come in the order that they got
  it. If their numbers differ, the last two pair, equal ones anchor the rest, and any that are
  ambiguous have no twin.
- If a change by name, such as a truncation, would be paired with other bytes that were written and
  closed, the file is lined up without its changes by name. One that it ends up with stays.
- Something of a file *may be hidden* if it was moved to where it isn't watched, if its name may have
  been swapped, or if it was in a folder before that became a blind spot. After dropped events, a removed
  work folder or a killed watcher, that goes for every file of the build. It also goes for the other
  versions under its path, except the last.
- A pair of such a file that disagrees is given up, if the other build has an equal for either capture,
  under any name, that has no twin. Under a blind spot, an equal in another such pair counts too. So does
  one that has matched, if the capture was moved out before that, or its build had dropped events.
- Once a file's changes by name are left out, or one of its pairs is given up, its equal versions are
  paired, and the rest have no twin. If it has as many in each build, equal ones have to be in the same
  place.

### Dates, paths and lines
- Only LF ends a line. Lines that moved aren't a reordering if any also changed, even by a date, or if
  only one file ends in LF. They're unexplained.
- A date is one of the common English and numeric layouts, a Unix time within two years of the watch,
  or the time in a gzip, zip or tar header. A tar header's checksum counts as part of its time.
- No part of an address is a date. That's `0x` or `0X` and the hexadecimal digits after it, or six
  hexadecimal pairs joined by colons. Neither counts if it touches another decimal digit, as in 1920x1080.
- A path is either work folder, an alias, a temporary name that was seen and has a digit, an inner
  capital or a UUID, or a name directly in /home, /tmp, /var/tmp or /build. The rest of a longer path has
  to be equal. Offsets and checksums that a path or a date changes are unexplained.
- A work folder is known by its real path, and by the one that the watcher was given if that's absolute.
- A work folder or an alias comes before a name in /home and the like. So with `--alias /build`, the
  names in /build have to be equal.

### The report and its options
- A pair's time is that of whichever of its files closed first. Files that a folder had before it was
  watched date from when the folder came, in the order of their modification times.
- A date or a path is a real difference, unless it's expected. If all of the pair that the report leads
  with is explained, it goes on to the earliest with unexplained bytes.
- A pattern is matched before any escapes are added for printing. The argument after an option is its
  value, even if it begins with a dash. KIND ends at the first colon.
- The two files of an expected pair needn't be matched by the same `--expect`.
- A blind spot is set aside by the name that it's listed under. So `--ignore 'd/*'` doesn't set aside
  one at d, and one that names only the work folder always stays.
- The copies of a pair that's left out aren't read to sort its differences, so damage to them may go
  unnoticed.
