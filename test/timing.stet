// What the scripts on hard data share. Each times a job against a quick one that's nearly the same.
import quantile { Fraction, Observation, Quoter, Report }
import random
import tasks
import ./helpers { number, numbers }

pub data Job { observations: List<Observation>, percentiles: List<Fraction> }

pub fn Job.new(take observations: List<Observation>, percentiles: Str) -> Job {
  Job { observations, percentiles: numbers(percentiles) }
}

data TooSlow { name: Text, limit: Duration }

// Makes a quoter for each job, which includes fitting it, and returns both reports. The hard job
// may take five times as long as the quick one, or `least_limit` if that's more.
pub fn race(name: Str, hard: Job, quick: Job, least_limit: Duration) -> (Report, Report) {
  start = Clock.monotonic()
  quick_report = quick.run()
  middle = Clock.monotonic()
  limit = max((middle - start) * 5, least_limit)
  hard_report = tasks.isolated(
    limits: tasks.Limits { cpu: :total(limit) },
    () => hard.run(),
  ) catch tasks.StopReport(_) {
    fail TooSlow { name, limit }
  }

  Console.print("{name}: {Clock.monotonic() - middle}, against {middle - start}")
  (hard_report, quick_report)
}

fn Job.run(self) -> Report { Quoter(@observations, @percentiles).report() }

pub fn Job.rounded(self) -> Job {
  observations = @observations.map(each => Observation {
    predictors: each.predictors.map(n => number(n.to_fixed(6))),
    outcome: number(each.outcome.to_fixed(6)),
  })

  Job { ..self, observations }
}

pub fn Job.shuffled(self) -> Job {
  var observations = copy @observations, rng = random.new(1)
  rng.shuffle(edit observations)
  Job { ..self, observations }
}
