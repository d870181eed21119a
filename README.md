# intake

Simulates an accounting firm's intake servers, which commit their work an epoch at a time. Servers
run submissions at once but hold the receipts, and one round of votes commits the whole epoch. A
crash cancels the open epoch everywhere. Its submissions are retried, and any that's canceled twice
gets an epoch to itself.

## Running it
Build it with `stet build`. This prints each receipt and each piece of redone work:

    $ tmp/main --servers 2 --submissions 3 --clients 2 --crashes 1
       0.001s  crash     server 1
       0.100s  cancel    epoch 1, because server 1 isn't answering
       0.101s  rollback  server 0 is back at the end of epoch 0
       0.124s  restart   server 1
       0.127s  rollback  server 1 is back at the end of epoch 0
       0.129s  redo      #1 in epoch 2, try 2
       0.184s  commit    epoch 2, with 3 submissions
       0.186s  receipt   #3 from epoch 2, client 1, revision 1: upload a W-2
       0.187s  receipt   #2 from epoch 2, client 1, revision 2: upload a 1098
       0.188s  receipt   #1 from epoch 2, client 2, revision 1: upload a 1098

    Receipts     3 in 188ms of simulated time
    Epochs       1 committed (0 for a repeat offender), 1 canceled
    Crashes      1
    Redone work  1 extra run of 1 submission
    Votes cast   2
    Votes saved  4 of the 6 that a commit for each submission would take

Batches pay when they're full. Here are 5,000 submissions on four servers, with two random crashes,
and one upload that crashes its server unless it runs alone:

    $ tmp/main --oversized 1 --show summary
    Receipts     5,000 in 5.784s of simulated time
    Epochs       123 committed (40 for a repeat offender), 4 canceled
    Crashes      4
    Redone work  443 extra runs of 403 submissions
    Votes cast   495
    Votes saved  9,831 of the 10,326 that a commit for each submission would take

`--help` lists the options for the load, the network and the failures. The same options always give
the same run. Ten million submissions take about 25 seconds and 1.3 GB.

## How it works
A coordinator leads the servers through each epoch's stages, and waits for all of them at each:

1. **Work.** A submission runs on its client's server, which sends the document and the checklist
   item to the servers that keep them. All of it stays in a batch, apart from what's committed.
2. **Close.** Servers start nothing more, and wait for those writes to arrive.
3. **Vote.** Each saves its batch and votes. With every vote in, the coordinator logs the commit.

If a server loses its batch or goes silent, or the coordinator restarts, the epoch is canceled
instead, and nothing runs until every server has rolled back. Either way, the next epoch names the
boundary that it starts from, which tells a server whether to merge its batch or drop it.

| In src/ | What it has |
|-|-|
| server, inbox, coordinator, desk | The rules that each kind of node follows |
| protocol, epochs, records | The messages, the commit log and the firm's data |
| network, cluster, workload, simulation | The simulated world |
| tally, report, main | The command |
| safety, soundness, server_invariant | The proved rules, and the terms that they use |

## What's proved
These hold for any number of servers, any crashes and timeouts, and any loss, delay or repetition of
messages. A node crashes only between its steps, and its simulated disk never fails.

- No server sends a receipt before its epoch is committed. An epoch is committed only once every
  server has its vote on disk, and a commit or a cancel is never reversed.
- Every server that has heard of the latest cancel or commit is at the same boundary: it has merged
  all of the committed epochs and no others. It carries no uncommitted row or receipt across.
- A committed checklist never refers to a document from a canceled epoch.

## What's only tested
The proofs say that nothing wrong is committed, and not that anything is. Tests check the following
against a plain one-database model, with crashes at each point of an epoch and in random runs:

- A committed epoch has all of each submission's rows, so a checklist's document really is stored,
  and each server's rows are exactly the model's at its boundary.
- Every submission takes effect exactly once, and gets one receipt in the end.
- A repeat offender has its epoch to itself.

The wait for a rollback to finish, the printed lines and the totals are only tested too.
