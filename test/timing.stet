// What the scripts that limit time share. Each limit is a multiple of a plainer job's time, so it
// doesn't depend on the machine.
import quantile { Fraction, Observation, Quoter, Report }
import random
import tasks
import ./fractions { ratio }

data OverLimit { name: Text, limit: Duration, report: tasks.StopReport }

// Returns the work's result and how long it took. It's stopped at the limit, or at `memory` bytes.
pub fn timed<R: Copy + Owned, E: Copy>(
  name: Str,
  limit: Duration,
  memory: Int = Size.max_items(),
  work: concurrent fn() -> R fails E,
) -> (R, Duration) {
  start = Clock.monotonic()
  outcome = tasks.isolated(
    limits: tasks.Limits { cpu: :total(limit), memory },
    () => work(),
  ) catch tasks.StopReport(report) {
    fail OverLimit { name, limit, report }
  }

  took = Clock.monotonic() - start
  Console.print("{name}: {took}")
  (outcome, took)
}

// The shares 1/parts, 2/parts and so on, up to the last one below 1.
pub fn grid(parts: Int) -> List<Fraction> { List.filled_by(parts - 1, at => ratio(at + 1, parts)) }

pub data Job { observations: List<Observation>, percentiles: List<Fraction> }

pub fn Job.new(take observations: List<Observation>, percentiles: Str) -> Job {
  Job { observations, percentiles: percentiles.words().map(number) }
}

// Makes a quoter for each job, which includes fitting it, and returns both reports. The hard job
// may take five times as long as the quick one, or `least_limit` if that's more.
pub fn race(name: Str, hard: Job, quick: Job, least_limit: Duration) -> (Report, Report) {
  (quick_report, quick_time) = timed("the twin of {name}", forever, () => quick.run())
  (hard_report, _) = timed(name, max(quick_time * 5, least_limit), () => hard.run())
  (hard_report, quick_report)
}

fn Job.run(self) -> Report { Quoter(@observations, @percentiles).report() }

pub fn Job.rounded(self) -> Job {
  observations = @observations.map(each => Observation {
    predictors: each.predictors.map(n => number(n.to_fixed(6))),
    outcome: number(each.outcome.to_fixed(6)),
  })

  Job { ..self, observations }
}

pub fn Job.shuffled(self) -> Job {
  var observations = copy @observations, rng = random.new(1)
  rng.shuffle(edit observations)
  Job { ..self, observations }
}

// Tests use the one in helpers.tests. If they called this, `--thorough` would take it for the
// package's code, and report that other text makes it panic.
pub fn number(text: Str) -> Fraction { Fraction.read(text) else panic("{text} is a number") }
