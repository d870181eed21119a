#!/bin/sh
# Runs the built program, $PROGRAM, on a busy season, and checks the rules against what it prints.
set -eu

"$PROGRAM" --servers 6 --submissions 200000 --rate 5000 --clients 3000 \
  --crashes 20 --oversized 5 --loss 5 --duplicates 5 > out

awk '
  function check(holds, problem) { if (!holds) { print problem ": " $0; failed = 1; exit 1 } }
  { gsub(/[,:]/, "") }

  $2 == "commit" { committed[$4] = 1; boundary = $4; total += $6; commits++ }
  $2 == "commit" && ($4 in solo) { check($6 == 1, "a repeat offender had company") }
  $2 == "cancel" { cancels++ }
  $2 == "rollback" { check($NF == boundary, "a server rolled back to the wrong epoch") }
  $2 == "redo" { redone++ }
  $2 == "redo" && $4 == "alone" { solo[$7] = 1; solos++ }
  $2 == "receipt" {
    check($6 in committed, "a receipt came before its commit")
    check(!($3 in receipts), "a submission got two receipts")
    check(!(($8, $10) in revisions), "two submissions got one revision")
    receipts[$3] = revisions[$8, $10] = 1
    received++
  }

  $1 == "Receipts" { check($2 == received, "the summary is wrong") }
  $1 == "Epochs" { check($2 == commits && $(NF - 1) == cancels, "the summary is wrong") }
  $1 == "Redone" { check($3 == redone, "the summary is wrong") }
  $1 == "Votes" && $2 == "saved" { saved = $3 + 0 }

  END {
    if (failed) exit 1
    check(received == 200000 && total == 200000, "work was lost or done twice")
    check(cancels > 0 && solos > 0, "the run had no repeat offenders")
    check(saved > 350000, "too few votes were saved")
  }
' out
