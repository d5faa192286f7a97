# Reviews

## 2027-01-07, at 1890220

**One bug found, of speed.** This review looked where the one below didn't, all on the built server:
- Each data file cut, changed or removed, after a kill and after a clean stop. Writes that fail and
  then work again, and the data folder moved or replaced while in use.
- Data from the build at e31806b, and going back to that build, which is refused.
- 1,000 machines uploading at once with 768 MB, and 50 acceptances of 1,000, eight at a time.
- Files of 32 MiB with tiny, blank, quoted or very wide rows, and forms that are chunked, reordered or
  have a part twice. Names with control characters, classes whose names begin alike, paging during
  uploads, idempotency keys, exponents in `time_ns`, and odd floors.
- Years of nights whose benchmarks differ from one night to the next.

### Bug: a retry takes minutes, not seconds, if a large suite has a part that alternates
- **Input.** One class has `r1` to `r365`, of one shard each, with every timing 100. Each run has
  `core0` to `core34999`. The odd runs add `odd0` to `odd12999`, and the even ones `even0` to
  `even12999`. So a run has 48,000 names, which is within the limit. Once the list is ready, send
  `r365`'s file again as attempt 2, and read the list until it gives 200.
- **The right answer** is the empty list, within seconds. With 12,500 in place of 13,000, which is 1%
  fewer rows, the same steps take 5 s. Retries are routine, and README.md limits only a run's names.
- **What it did.** The list got 409 `comparing` for 205 s, and was then right. Withdrawing `r365` took
  218 s. Two suites that take turns on one class did the same: a retry took 8 s with 30,000 names in
  each, and 187 s with 31,000.

Gap 2 below is that a retry goes through the whole history. This is that same history taking 40 times
as long as one of nearly its size.

### For the owner to decide
1. **Recovering from a stolen login leaves the thief's withdrawals and acceptances in force.** The
   first admin withdraws a run that went from 100 to 130, and accepts such a slowdown in another class.
   After a restart with a new `ADMIN_NAME`, both lists are still empty, and neither record shows who
   made it. That follows NOTES.md, but README.md's steps only say to look over the keys. Should they
   cover these too?
2. **README.md says nothing of backups, and one kind of damage loses runs with only a line in the log.**
   With 20 runs acknowledged, I killed the server and cut `state.1` to half of its contents. It started,
   and served 10 runs. A crash alone didn't do that, but an unfinished copy of the folder could. All
   other damage that I tried was harmless, stopped the start or got 500.

## 2027-01-07, at 9ccfa37

**No bug found.** All of this was tried on the built server:
- About 50 odd results files, a form cut at every byte, and odd numbers, ids, reasons and pages.
- A stranger and both kinds of key on every route but login and health, a key revoked during an
  upload, an upload that took 80 s, and starts with new, old and unusable admins.
- Random uploads, five at once, with retries, withdrawals, restorings, acceptances, undoings, new
  floors and about 1,900 restarts, most of them kills. About 8,000 lists, and the verdicts that were
  read between them, matched a model written for this review, with up to 7,000 benchmarks a class.
- Eight callers racing for one acceptance or one attempt, two servers on one folder, data behind a
  link, and data from the build before withdrawals.
- The largest files, verdicts and lists, and a year of nights, with 768 MB of memory.

### For the owner to decide
README.md or NOTES.md names each of these gaps, or its cause. They could hurt a user, worst first.

1. **An acceptance from a withdrawn run hides real regressions.** `sort` takes 100 in `r1`, 130 in
   `r2` and 300 in `r3`. The admin accepts 300, and then withdraws `r3` as overheated. The list is
   empty with `run_id` `r2`, though 130 was never accepted. `r4` takes 250: it's `flagged` once, and the
   list stays empty. Nothing in that reply points to the acceptance. The ticket says that a withdrawn
   run "doesn't count toward" the list. Should its acceptances count? This is NOTES.md's open question.
2. **One retry of last night's run takes the list away for as long as the whole history takes.** With
   365 nights of 100 shards that each time the same 10,000 benchmarks, a new night was listed in 0.6 s.
   After a retry of one of its shards, even with the same timings, the list got 409 `comparing` for 47 s,
   and nothing can be accepted meanwhile. Withdrawing that night took 43 to 56 s. The wait grows with
   the history. README.md's 1.0 s is for runs of one shard. Is that acceptable, when retries are routine?
3. **One slow timing a night hides a slowdown for good.** `a` takes 100, and then 200 and 400 in each
   later run. It's `passed` and never listed, since its spread of 200 is more than the slowdown. One slow
   machine among the shards that time a benchmark would do that.
4. **A good upload can get 413 when the server is busy.** With 768 MB, of 40 files of 13 MB sent at
   once, 23 were stored, 14 got 500 or 503, and 3 got 413 `over_memory`. A machine that doesn't retry a
   4xx leaves its run incomplete. Of 200 files of 1.2 MB, 116 got 500 or 503. Eight of the first or 50 of
   the second were fine. README.md warns of refusals only with 512 MB or less.
5. **A list that's too long can't be read at all,** since it has no pages. With the longest names and
   ids and 768 MB, 200,000 regressions were read, 250,000 got 503 and 300,000 got 507. README.md says
   that 250,000 could be read, so that's at the edge.

These were settled in an earlier ticket, and behave as README.md says: overlapping runs that swap hide
a slowdown, a file that's cut at the end of a line is stored and the whole one is then refused under
that attempt, and the largest attempt number blocks every retry.
