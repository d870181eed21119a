# Notes

## Open questions about the spec
- **What is a repeat offender?** Here, a submission that has been in two canceled epochs. Nobody
  can tell which submission caused a crash, so an unlucky bystander counts too. "Alone" means in an
  epoch that has no other submission on any server.
- **Is a submission ever given up on?** Not here. One that crashed its server even when alone would
  be retried for good, with shared epochs in between. The simulated offenders succeed when alone.
- **Does a crash cancel an epoch that the server has already voted for?** Not by itself. The vote and
  the work are on disk, so that epoch may still commit, and the server catches up when it's back.
- **Votes saved, compared with what?** Here, with committing each submission by itself: one vote from
  each server that it changes, and none if it changes only one.

## Rules that must always hold
1. No receipt goes out before its epoch is committed.
2. A rollback restores every server to exactly the same epoch boundary.
3. A committed checklist never refers to a document from a canceled epoch.
4. If I have a receipt, all of my submission was saved, exactly once, and no crash undoes it.
5. A repeat offender runs alone, so it can't cancel anyone else's work again.
6. Once the failures stop, every submission gets its receipt.
