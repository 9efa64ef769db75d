# Reviews

Bugs 1, 2, 3, 9, 10 and 11 have been fixed since these were written. The others are still open.

## 2027-01-08, of 9828397
Tried on the real kernel, with the built program: gcc (plain, `-g` and `-flto`, under `make -j4`), Go
and Cargo builds; tar, gzip, zip, jar and ar files; text that resembles dates, paths and aliases; odd
file names, sockets, pipes and links; a store that's cut short, damaged, replaced, removed or reached
through a link; `nohup`; and the gaps that are listed under "For the owner to decide". There was no
panic, and nothing was slow: 60,000 pairs with 5,000 folder renames in each build, 400,000 shuffled
lines, and 50 MB of random bytes each took under 4 s to report. Mounts and other users weren't tried.

### Bugs, worst first
Each was seen under `twins watch a b store`, with every file captured.

1. **Exit code 0 for programs that differ, after a write through a hard link inside the work folder.**
   With a/tmp and b/tmp made before the watch, and the option `--only /app`:

       for s in a b; do echo x > $s/app; sleep 1; ln $s/app $s/tmp/st; sleep 1; echo $s >> $s/tmp/st; done

   It should exit 1 at app, or at least 3, since `cmp a/app b/app` fails. It isn't among README.md's five
   cases: the write comes after the copy, and the link is inside. The program says `The builds agree,
   apart from what was set aside.`, counts app as matching and exits 0. It also happens with no option.
   Let A run `ln app st` and B `cp app st`, and then both `echo y >> st`. The two apps differ, but the
   report is `The builds agree: every file was captured, and matches its twin.`

2. **Identical builds are said to diverge if their temporary files are named by UUIDs.** Each build
   writes `unit 0` to `unit 99`, in order, each to a new `{uuid4}.tmp`. That should give 100 matching
   pairs and exit 0, since SPEC.md pairs files "despite random temporary names", and each has a twin
   with equal bytes. All of 20 runs exited 1. The report leads with two strangers, such as `unit 17`
   and `unit 75`, `paired by their names`, with unexplained bytes and no word of a guess. With 10 files,
   2 of 20 runs exited 1, and 9 exited 3 for files with no twin. NOTES.md's rule on random words allows
   this, but the answer is wrong. A fixed case, which gives 0 matching and 2 disagreeing:

   | Contents | A | B |
   |-|-|-|
   | `one` | 1111aaaa-4abc.tmp | 3333cccc-4123.tmp |
   | `two` | 2222bbbb-4def.tmp | 4444dddd-4abc.tmp |

3. **A changed address is called a date.** fw.map is `0x20000104 counter` in A, and
   `0x20000108 counter` in B, as in a linker's map for a Cortex-M, whose RAM begins at 0x20000000.
   That's unexplained bytes, which are never expected. The program gives embedded dates alone, and
   exits 0 with `--expect 'dates:*'`. `mac 00:11:22:33:44:55` against `mac 00:11:23:33:44:55` is
   embedded dates alone too.

4. **A different file in a project's own build folder is called a path.** link.txt is
   `cc gtk-4/build/safe.o` in A, and `cc gtk-4/build/evil.o` in B. Those aren't names in /build, so it's
   unexplained bytes, as it is with `gtk4`. The program gives embedded paths alone, and exits 0 with
   `--expect 'paths:*'`. It's embedded paths alone with `src/c++`, `café` or `$(TOP)` in place of `gtk-4`.

5. **A work folder that's given as a relative link isn't known by that name.** a and b are symbolic
   links to real/x and real/y, and each build is `cd a; gcc -g -S v.c` or the like. The two v.s only
   differ in the work folder, as `$PWD` spells it, so that's embedded paths. The program gives
   unexplained bytes alone. An `--alias` for each gets the right answer.

6. **Common dates are called unexplained bytes,** so `--expect dates:` can't set them aside. By NOTES.md,
   each of these should be embedded dates alone:
   - `zip z.zip m.txt`, where only m.txt's time differs. The second time in the entry's header, at byte
     40, is unexplained. `zip -X` is sorted rightly.
   - `Fri Jan  8 07:01:00 PM UTC 2027` against `Sat Jan  9 07:01:00 PM UTC 2027`, the layout of `date`
     in US English. So too on the 24-hour clock, with the zone `-03` or `NZDT`.

7. **A name is taken to end at a letter that isn't ASCII, or at `@` or `+`.** `/home/josé/x` against
   `/home/anna/x` should be embedded paths alone, as it is for jose, but has unexplained bytes too. And
   with `--alias /work --alias /src`, `/worké/a.c` against `/srcé/a.c` should be unexplained, since the
   names run on. It's embedded paths alone, and so is `/work@2` against `/src@2`, or `/work+x` against
   `/src+x`.

8. **An alias isn't found straight after /tmp.** f is `/tmp/usr/src/one/m.c` in A, and
   `/tmp/usr/src/second/m.c` in B, with `--alias /usr/src/one --alias /usr/src/second`. An alias "counts
   whatever comes before it", so that's embedded paths, as it is after /opt. The program gives
   unexplained bytes alone.

### For the owner to decide
No rule forbids these, and most look deliberate. Each was seen, and could hurt a user.

Exit code 0, for builds that differ:
- **Names aren't compared.** A writes libfoo-1.2.so, and B the same bytes as libfoo-1.3.so. The builds
  "agree", and the report shows neither name. README.md's limits don't give this.
- **Nor is what's left at the end.** Both write f, and only B removes it. Or, with folders from before
  the watch, A runs `mv x out` and B `mv y out`, so that out/f differs. README.md's limits don't give
  these either.
- All five of README.md's cases, under "What it can miss".
- `--only /out` sets aside a blind spot at stage, though stage was then renamed to out.
- `--expect dates:` passes `.long 1799999999` against `.long 1800000000`. About 3% of 32-bit numbers are
  taken for Unix times.
- `--expect paths:` passes `/build/safe.o` against `/build/evil.o`, and `lib/work` against `lib/src`
  with those aliases. It also passes `sha1.o` against `md5.o`, if each build wrote just its own.

Exit code 1, for builds that are the same:
- Process ids that overlap: A writes t.100 and t.101, and B the same two files as t.101 and t.102. Both
  pairs disagree. It's likely in containers, where both builds count from 1.
- Each build misses a different one of two temporary files in a blind spot. The two that are left are
  `paired by their names`.
- Temporary files that end alike, where each build missed the last version of a different one.
- Temporary files that only differ in an alias, and come in another order, are guessed wrongly and show
  unexplained bytes. This is NOTES.md's open question.

Exit code 3, for builds that differ:
- If both builds have a gap in a group, its real difference is only listed as two files with no twin.
- While 400 files are open for writing, under a limit of 1,024 descriptors, another file that lives for
  a whole second is unseen. This one isn't in README.md or NOTES.md.

## 2027-01-08, of b3c36f4
The code is as it was for the review above, so its bugs are still open, and the numbers go on from
there. Tried with the built program, on ext4 with `relatime`: what the watcher does to a build; 700
random sequences of writes, renames, truncations and mmap, each run in both builds; dropped events and a
killed watcher; archives inside archives; gold, strip, dpkg-deb and compileall; folders 500 deep; odd
spellings of the folders and options; and a store or an output that can't be written. There was no
panic, and no report was slow: a million unrelated lines, 30,000 hard links, and a 1.5 GB file among
short-lived ones each took under 3 s. Mounts and other users weren't tried.

### Bugs, worst first
Each was seen under `twins watch a b store`.

9. **Watching a reproducible build makes it unreproducible.** Run this in a, and then in b:

       echo hello > m.txt; touch -d @1600000000 m.txt; sleep 1; zip -q z.zip m.txt

   With no watcher, the two z.zip are equal, in 10 of 10 runs. They should be under the watcher too,
   since by NOTES.md's rule 7 it "changes nothing in the work folders". But m.txt's access time becomes
   the time of the watch, and zip records that. In 10 of 10 runs `cmp a/z.zip b/z.zip` fails, and the
   program exits 1 with unexplained bytes at z.zip. So too with the `sleep` after `zip`. With
   `tar --format=pax --pax-option=delete=ctime -cf z.tar m.txt`, it's embedded dates, and nothing is
   unseen. The access times of folders change as well.

10. **Identical builds are said to diverge, if just one moves a file into a folder that isn't watched
    yet.** Each build runs:

        echo one > f; sleep .3; rm f; echo two > f; sleep .3; mkdir d; mv f d/

    That should exit 0, or 3 for the blind spot, and never 1. In 3 of 30 runs the report is `The builds
    first diverge at f`, with `one` against `two` as unexplained bytes, `paired by their names`. Both
    builds' `one` and `two` were captured. To force it, sleep after A's `mkdir`, and hold the watcher by
    SIGSTOP during B's `mkdir d; mv f d/`. NOTES.md's rules on moves and on last versions allow this
    between them, but the answer is wrong.

11. **So too if a blind spot hides one build's last version of a file.** Each build runs:

        echo one > f; sleep .3; for i in $(seq 9000); do echo x > junk; done; echo two > f

    Hold the watcher by SIGSTOP from A's loop to A's end, so that the kernel drops events. That should
    exit 3, since A's `two` wasn't compared. The program exits 1, and leads with A's `one` against B's
    `two` as unexplained bytes, though B's `one` was captured. The dropped events are only mentioned on
    the last line, after 17,000 others. `report` gives the same pair, the other way round, if the watcher
    was killed after B's `one`. NOTES.md's "the last two pair" allows this too.

12. **Embedded dates are reported where no date differs.**
    - Each build runs `tar -Pcf z.tar $PWD/m`, where m has the same time in both. No time differs, so
      there are no embedded dates. The program gives embedded dates and embedded paths, and
      `--expect paths:z.tar` exits 1.
    - With `tar --mtime=@0 -cf z.tar m`, and m's mode 644 against 664, the report begins with embedded
      dates, and shows the time `00000000000` in both. NOTES.md counts a tar's checksum as part of its
      time, which allows both of these, but it sends a volunteer after a date that's already pinned.
    - A's file is the line `2020-01-01 first`, and B's has `2021-05-05 second` above that same line.
      That's unexplained bytes alone. The program also gives embedded dates, 2020-01-01 against 2021-05-05.

13. **The time in a gzip or zip header isn't found inside another file.** Each build runs
    `sleep 1; echo hello > m; gzip -k m; tar --mtime=@0 -cf z.tar m.gz`. The two z.tar only differ in
    the gzip header's time, which NOTES.md calls a date. The program gives embedded dates for m.gz, but
    unexplained bytes for z.tar. So too for a jar in a tar, and for a zip after a `#!` line, as in a .pyz.

14. **A temporary name isn't found straight after an option.** A writes tmp.Ab12Cd/c.h, and cmd is
    `cc -Itmp.Ab12Cd m.c`. B does the same with tmp.Xy34Zw. Those names were seen, so it's embedded paths,
    as it is with a space after `-I`. The program gives unexplained bytes alone.

15. **More common dates have unexplained bytes,** besides those of bug 6. Each should be embedded dates
    alone:
    - `December 2026` against `January 2027`, as at the top of a manual page.
    - `Friday, January 8, 2027` against `Saturday, January 9, 2027`.
    - `2027-01-08 19:35:00,123` against `2027-01-08 19:35:01,456`, as in Python's logs.
    - `2027-01-08T19:35Z`, `Jan  8 19:35`, `01/08/27`, `08.01.2027` and `08-Jan-2027`, each against the
      next minute or day.

### For the owner to decide
These are besides the list above. Each was seen, and could hurt a user.

Exit code 0, for builds that differ:
- **An output folder that's a symbolic link to somewhere outside isn't watched, and isn't a blind
  spot.** With such an out in each work folder, `echo x > log` and a different out/app in each build give
  `The builds agree: every file was captured, and matches its twin.` So do two links whose targets differ.
- **Temporary names hide a change of order.** A's link.txt names its two temporary objects in one order,
  and B's names their twins in the other. That's embedded paths alone, so `--expect paths:` passes it.
- `--expect paths:` also passes `href="/home/about"` against `href="/home/login"`, and `--expect dates:`
  passes `libfoo.so.20240101` against `libfoo.so.20250101`.

Others:
- **The watcher's lease can fail a build step,** as NOTES.md warns and README.md doesn't. Of 20,000 opens
  for writing with O_NONBLOCK, each within 0.5 ms of the file's close, 15 failed with EAGAIN.
- README.md's first case, a write through mmap before the first copy, can also give exit code 1 for
  identical builds. One of the 700 random sequences did: A's bytes from before that write were paired
  with B's from after it.
- A temporary name with no digit or inner capital, such as tmpabcdefgh, is unexplained bytes where
  another file mentions it. About 8% of the names from Python's `tempfile` are like that.
- The journal grows with a file's versions times its renames. Appending a byte, and renaming the file
  away and back, 1,000 times, makes a journal of 188 MB for 0.5 MB of copies.
