# Notes

## Open questions about the spec
- **What is a repeat offender?** Here, a submission that has been in two canceled epochs. Nobody
  can tell which submission caused a crash, so an unlucky bystander counts too. "Alone" means in an
  epoch that has no other submission on any server.
- **Is a submission ever given up on?** Not here. One that crashed its server even when alone would
  be retried for good, with shared epochs in between. The simulated offenders succeed when alone.
- **Does a crash cancel an epoch that the server has already voted for?** Not by itself. The vote and
  the work are on disk, so that epoch may still commit, and the server catches up when it's back.
- **Votes saved, compared with what?** Here, with committing each submission by itself: one vote from
  each server that it changes, and none if it changes only one.

## Rules that must always hold
1. No receipt goes out before its epoch is committed.
2. A rollback restores every server to exactly the same epoch boundary.
3. A committed checklist never refers to a document from a canceled epoch.
4. If I have a receipt, all of my submission was saved, exactly once, and no crash undoes it.
5. A repeat offender runs alone, so it can't cancel anyone else's work again.
6. Once the failures stop, every submission gets its receipt.

## Other rules
- Submissions that are waiting at the same time may take effect in any order, even for one client. A
  receipt's revision gives its place among that client's.
- Attaching the latest upload for a client who has none changes no checklist, and still gets a receipt.
- Rows aren't replicated, so nothing commits while a node is down, except an epoch that a crashed
  server had voted for. Each crash adds 20 to 200 ms of downtime.
- The coordinator can crash too, which cancels the open epoch. The front desk, which stands for the
  people who submit work and retries it for them, doesn't crash.
- A server that's silent for too long counts as crashed. The limit grows with `--delay` and `--loss`.
- A canceled epoch's submissions are retried over about eight shared epochs, so that few bystanders
  are canceled again with the one that caused the crash.
- After each shared epoch, repeat offenders get one `--epoch` of time for epochs of their own.
- An oversized upload crashes its server if that server runs any other submission in the same epoch.
- Votes cast include those for empty and canceled epochs, but not the messages that close an epoch.
  A light load can cost more votes than it saves, and the summary then says so.
- Simulated time moves in whole milliseconds. A duplicate may take 100 times `--delay` to arrive.
