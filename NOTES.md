# Notes

## Open questions
- **Is a date or a path a "real" difference?** The spec asks for the earliest real difference, and
  also for the earliest pair that disagrees. The report leads with the earliest pair whose bytes
  differ at all. If all of that pair is explained, it goes on to the earliest with unexplained bytes.
- **Who starts the builds?** The volunteer does, once the watcher says that it's ready. The watcher
  runs no program, and stops at a signal.

## Rules that must always hold
1. A file that vanished before it could be captured is listed as unseen, and never counted as
   matching.
2. Each capture belongs to at most one pair, and a pair has one file from each build.
3. A difference is called reordering only when both files hold exactly the same lines, equally often.
4. The report leads with the earliest pair that disagrees.
5. A capture holds what the file held when it closed, and never what was put there later.
6. A date or a path never hides another difference in the same file.
7. The watcher changes nothing in the work folders.
