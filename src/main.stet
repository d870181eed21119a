// intake [OPTIONS]
//
// Runs one simulation, prints its timeline as it goes, and ends with a summary.
import cli
import ./network { Conditions, Interval, LossPercent, Percent }
import ./report { Detail }
import ./simulation { Scenario, Simulation }
import ./tally { Tally }
import ./workload { Count, Load, PositiveCount }

// Simulates intake servers that commit their work an epoch at a time.
data Options {
  servers: PositiveCount = 4,    // how many intake servers there are
  submissions: Count = 5000,     // how many submissions arrive
  rate: PositiveCount = 2000,    // how many arrive each second
  clients: PositiveCount = 200,  // how many clients they come from
  epoch: Interval = 50ms,        // how long an epoch takes new work
  crashes: Count = 2,            // how many times a random node crashes
  oversized: Count = 0,          // how many uploads crash their server unless they run alone
  delay: Interval = 2ms,         // the longest that a message takes
  loss: LossPercent = 1,         // the percentage of messages that are lost
  duplicates: Percent = 1,       // the percentage that arrive again later
  seed: Int = 1,                 // the same seed gives the same run
  show: Detail = :all,           // how much to print
} where oversized <= submissions, "--oversized is more than --submissions"

Options is cli.Cli { show as "--show" }

fn Options.scenario(self) -> Scenario {
  Scenario {
    servers: @servers,
    epoch_length: @epoch,
    load: Load {
      submissions: @submissions,
      oversized: @oversized,
      clients: @clients,
      per_second: @rate,
    },
    conditions: Conditions {
      max_delay: @delay,
      loss_percent: @loss,
      duplicate_percent: @duplicates,
    },
    crashes: @crashes,
    seed: @seed,
  }
}

fn main() -> u8 {
  options = cli.read<Options>("intake") catch e { return cli.report(e) }
  var run = Simulation(options.scenario()), totals = Tally {}
  while not run.is_finished() {
    for event in run.step() {
      if report.timeline_line(event, run.cluster.now, totals, options.show) is some(line) {
        Console.print(line)
      }

      totals.add(event)
    }
  }

  if options.show != :summary { Console.print("") }
  for line in report.summary(totals, run.cluster.now) { Console.print(line) }
  0
}
