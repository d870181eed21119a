// These tests run the real main on a simulated machine.
import server/scenarios { CommandResult, run_command }

fn with_tool(scene: fn()) { scenarios.run(main, autostart: false, scene) }

const small_run = "--servers 2 --submissions 3 --clients 2 --crashes 1 --seed 2"

const small_run_output = """
     0.001s  crash     the coordinator
     0.054s  restart   the coordinator
     0.054s  cancel    epoch 1, because the coordinator restarted
     0.055s  rollback  server 1 is back at the end of epoch 0
     0.056s  rollback  server 0 is back at the end of epoch 0
     0.058s  redo      #1 in epoch 2, try 2
     0.114s  commit    epoch 2, with 1 submission
     0.116s  redo      #2 in epoch 3, try 2
     0.117s  receipt   #1 from epoch 2, client 1, revision 1: upload a W-2
     0.171s  commit    epoch 3, with 1 submission
     0.172s  redo      #3 in epoch 4, try 2
     0.173s  receipt   #2 from epoch 3, client 1, revision 2: attach the latest upload
     0.229s  commit    epoch 4, with 1 submission
     0.232s  receipt   #3 from epoch 4, client 1, revision 3: attach the latest upload

  Receipts     3 in 232ms of simulated time
  Epochs       3 committed (0 for a repeat offender), 1 canceled
  Crashes      1
  Redone work  3 extra runs of 3 submissions
  Votes cast   6
  Votes saved  none: 4 more than the 2 that a commit for each submission would take

  """

test "a run prints its timeline and its summary" with scenarios {
  with_tool(() => {
    expect run_command(small_run) == CommandResult { stdout: small_run_output }
  })
}

test "--show leaves out single submissions, or the whole timeline" with scenarios {
  lines = small_run_output.lines()
  with_tool(() => {
    expect run_command("{small_run} --show epochs").stdout.lines()
      == lines.filter(line => not line.contains("#"))
    expect run_command("{small_run} --show summary").stdout.lines() == lines.last_items(6)
  })
}

test "an oversized upload is shown crashing its server, and then running alone" with scenarios {
  with_tool(() => {
    output =
      run_command("--servers 1 --submissions 50 --oversized 50 --rate 100000 --crashes 0").stdout
    expect output.contains("overload  server 0 has no room for oversized #")
    expect output.count(" alone in epoch ") == output.count("with 1 repeat offender") > 0
  })
}

test "a run can be empty" with scenarios {
  with_tool(() => {
    expect run_command("--submissions 0 --crashes 0 --show summary").stdout
      .starts_with("Receipts     0 ")
  })
}

test "settings that make no sense are refused" with scenarios {
  (arguments, problem) = each(
    ("--loss 100", "--loss must be 0 to 99"),
    ("--epoch 0s", "--epoch: must be at least 1ms"),
    ("--servers 0", "--servers must be 1 to 1000000000"),
    ("--submissions 1 --oversized 2", "--oversized is more than --submissions"),
  )

  with_tool(() => {
    expect run_command(arguments)
      == CommandResult { exit_code: 2, stderr: "intake: {problem} (see --help)\n" }
  })
}
