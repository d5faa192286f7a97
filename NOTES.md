# Notes

## Open questions about the spec
- **When does a run start?** The form has no start time, so a run starts when its first shard is
  stored. A run whose first shard is very late counts as a later run. If the lab needs its own
  order, the form needs another field.
- **What is a benchmark's "recorded spread"?** The file has only names and timings. So a benchmark
  may be timed several times: its time is its fastest timing, and its spread is its slowest less its
  fastest. The spec doesn't say which run's spread counts, so a slowdown has to exceed both.
- **What is the lab's floor?** It's a setting, in percent of the baseline's time, and 2 by default.
- **May a verdict change?** Yes. A retry may come after its run was compared, and an earlier run may
  become complete after a later one. The runs that this affects are compared again.
- **What if one attempt arrives twice with different results?** Neither is the higher, so the first
  stays, and the second is refused.

## What must always hold
1. The result that's kept for a shard is the one from its highest attempt, whatever order the
   uploads came in.
2. A run is never compared while one of its shards is missing.
3. A run is compared with the most recent complete run of its machine class that started before it,
   and never with any other.
4. A benchmark is flagged only if it slowed by more than its own spread and the lab's floor.
5. The dashboard never gets verdicts that a later upload has made out of date.
6. An upload that was acknowledged is never lost, and every complete run gets its verdicts, even
   after a crash.
7. Only the lab's machines can upload, and only its dashboard and its admin can read.
