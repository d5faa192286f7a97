# Notes

## Open questions about the spec
None.

## What must always hold
1. The result that's kept for a shard is the one from its highest attempt, whatever order the
   uploads came in.
2. No file that ends inside a line is ever stored.
3. A good upload never gets a 4xx because the server is busy.
4. A run is never compared while one of its shards is missing. It's compared with the most recent
   complete run of its machine class that started before it and isn't withdrawn, and with no other.
5. Every complete run gets its verdicts, even after a crash and whatever order the uploads came in,
   unless it's withdrawn, or it or its baseline has over 50,000 different benchmarks.
6. A benchmark is flagged only if it slowed by more than its own spread and the lab's floor.
7. Nothing that's shown is out of date, even after a crash. The dashboard never gets verdicts that a
   later upload, withdrawal or restoring has overtaken, and a list of open regressions is always the
   one that the stored shards, withdrawals, acceptances and floor give now.
8. An acceptance never excuses more than the admin saw: a benchmark that's slower than the accepted
   time by more than the band is open again. Neither accepting nor undoing changes a verdict.
9. A withdrawn run has no verdicts, and its timings don't count toward its class's list of
   regressions. No time from it is ever a benchmark's reference, accepted or not. No upload brings it
   back, and neither withdrawing nor restoring it removes or changes a shard.
10. A new latest run costs no more as its class's history grows, and nor does retrying, withdrawing or
    restoring the class's complete run that started last, however often, and even after a restart.
11. No upload, acceptance, undoing, withdrawal or restoring that was acknowledged is ever lost, even
    after a crash.
12. Only the lab's machines can upload, and only its dashboard and its admin can read. Only the admin
    can accept a regression, undo that, or withdraw or restore a run.
13. Once an admin is shut out, no password or session of theirs ever works again, and a start never
    shuts out the last admin.

## Other rules

### Uploads
- If one attempt arrives twice with different results, the first stays and the second is refused.
- A run's first stored shard fixes its machine class and count of shards. Run ids are case-sensitive,
  and one id can't be used on two classes.
- An upload that's refused changes nothing, and doesn't count as an attempt that was seen. One bad
  row refuses the whole file.
- A results file with only its header is a shard with no benchmarks. An empty file is refused.
- Only a benchmark's fastest and slowest timings are kept, and not the file.
- Benchmark names are compared byte for byte, so a space before or after one makes it another.

### Verdicts
- A verdict may change. A retry may come after its run was compared, and an earlier run may become
  complete after a later one. The runs that this affects are compared again.
- The first complete run of a class has no baseline, so all of its benchmarks are `added`.
- Once a run has been found to be over the limit, it isn't compared again until an upload, a
  withdrawal or a restoring changes it or its baseline.
- A new floor applies to comparisons made from then on, including those that were still due at the
  restart and those that a late upload, a withdrawal or a restoring causes. Each comparison shows the
  floor that it used.

### Open regressions
- A class's list of regressions comes from its complete runs in order of start, without any that
  is withdrawn or itself has over 50,000 names. A run that's `over_limit` only because of its baseline
  counts.
- A benchmark's reference begins as its time in the first run that has it. The floor is the one set
  now, in percent of the reference, and the band is the larger of that and the spread in the run at
  hand. The reference's own spread doesn't count.
- A benchmark opens if it's slower than its reference by more than the band, and closes if it's at
  most the floor above it. Between the two it stays as it was.
- After three runs in a row that are each faster than the reference by more than the band, the slowest
  of their times, or the earliest on a tie, is the reference, and the count restarts.
- A run that lacks a benchmark changes nothing for it, and doesn't break a row. So one that's open
  and is never timed again stays on the list until it's accepted.

### Acceptances
- An acceptance takes effect just before the run that it names is judged: the benchmark closes, its
  count restarts, and the accepted time is its reference. That stands if the run is retried or goes
  over the limit, and whatever happens to other runs. Of two acceptances of a benchmark at one run, the
  later wins.
- An acceptance can be undone while a run that it names is withdrawn. If it isn't, restoring the run
  puts it back in force.
- A class with no run that counts has no list, so accepting gets 409 `not_open`. Listing its
  acceptances works, even if the class is unknown.
- An acceptance's id only works under its own class. An undone one is no longer listed.
- An acceptance's `time_ns` has to be a JSON number, and an unknown field gets 400.

### Withdrawals
- Withdrawing or restoring a complete run has the next run compared again, and a restored run is
  compared afresh too. Replacing a reason, or uploading to a withdrawn run, has nothing compared again.
- A withdrawn run that lacks shards is `withdrawn`, not `incomplete`, and still shows which it lacks.
- A restored run's reason isn't kept.
- A withdrawal with an unknown field gets 400, and a bad body gets 400 even if the run is unknown.

### Keys and admins
- Any machine's key may upload any shard of any run. A key works until it's revoked.
- An upload whose key is revoked while it's arriving gets 401, or 504 `unsure` if the server cut it off
  first, which it does within 30 s. Sending it again gets 401.
- Logging out ends only that session. The admin's other sessions and all keys go on working.
- If `ADMIN_NAME` names an admin, new or not, a start shuts out every other before it serves a request,
  and doesn't serve if it can't save that. Their sessions get 401, and their login is answered as a
  wrong password is. An admin's name ignores case.
- If `ADMIN_NAME` is unset or names someone who was shut out, nobody is shut out or let back in.

### Other requests
- An acceptance's body of over 4 MiB gets 413, and so does a withdrawal's of over 64 KiB.
- Like an upload, any other request that's stopped for lack of memory or CPU time gets a 5xx.
- A page's `next` marks its last run, and works in any list that has that run, with any `limit`. An
  empty `from` gives the first page.
