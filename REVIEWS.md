# Reviews

## 2027-01-07, at 9ccfa37

**No bug found.** All of this was tried on the built server:
- About 50 odd results files, a form cut at every byte, and odd numbers, ids, reasons and pages.
- A stranger and both kinds of key on every route but login and health, a key revoked during an
  upload, an upload that took 80 s, and starts with new, old and unusable admins.
- Random uploads, five at once, with retries, withdrawals, restorings, acceptances, undoings, new
  floors and about 1,900 restarts, most of them kills. About 8,000 lists, and the verdicts that were
  read between them, matched a model written for this review, with up to 7,000 benchmarks a class.
- Eight callers racing for one acceptance or one attempt, two servers on one folder, data behind a
  link, and data from the build before withdrawals.
- The largest files, verdicts and lists, and a year of nights, with 768 MB of memory.

### For the owner to decide
README.md or NOTES.md names each of these gaps, or its cause. They could hurt a user, worst first.

1. **An acceptance from a withdrawn run hides real regressions.** `sort` takes 100 in `r1`, 130 in
   `r2` and 300 in `r3`. The admin accepts 300, and then withdraws `r3` as overheated. The list is
   empty with `run_id` `r2`, though 130 was never accepted. `r4` takes 250: it's `flagged` once, and the
   list stays empty. Nothing in that reply points to the acceptance. The ticket says that a withdrawn
   run "doesn't count toward" the list. Should its acceptances count? This is NOTES.md's open question.
2. **One retry of last night's run takes the list away for as long as the whole history takes.** With
   365 nights of 100 shards that each time the same 10,000 benchmarks, a new night was listed in 0.6 s.
   After a retry of one of its shards, even with the same timings, the list got 409 `comparing` for 47 s,
   and nothing can be accepted meanwhile. Withdrawing that night took 43 to 56 s. The wait grows with
   the history. README.md's 1.0 s is for runs of one shard. Is that acceptable, when retries are routine?
3. **One slow timing a night hides a slowdown for good.** `a` takes 100, and then 200 and 400 in each
   later run. It's `passed` and never listed, since its spread of 200 is more than the slowdown. One slow
   machine among the shards that time a benchmark would do that.
4. **A good upload can get 413 when the server is busy.** With 768 MB, of 40 files of 13 MB sent at
   once, 23 were stored, 14 got 500 or 503, and 3 got 413 `over_memory`. A machine that doesn't retry a
   4xx leaves its run incomplete. Of 200 files of 1.2 MB, 116 got 500 or 503. Eight of the first or 50 of
   the second were fine. README.md warns of refusals only with 512 MB or less.
5. **A list that's too long can't be read at all,** since it has no pages. With the longest names and
   ids and 768 MB, 200,000 regressions were read, 250,000 got 503 and 300,000 got 507. README.md says
   that 250,000 could be read, so that's at the edge.

These were settled in an earlier ticket, and behave as README.md says: overlapping runs that swap hide
a slowdown, a file that's cut at the end of a line is stored and the whole one is then refused under
that attempt, and the largest attempt number blocks every retry.
