// Works out a delivery promise from past trips.
import quantile { Fraction, Observation }

// Each trip's distance in kilometers, and its time in minutes.
const trips: List<(Str, Int)> = [
  ("0.1", 8),
  ("0.8", 11),
  ("1.5", 12),
  ("1.5", 14),
  ("2.2", 19),
  ("3", 17),
  ("3", 26),
  ("3.6", 21),
  ("4.4", 23),
  ("5", 38),
  ("5.5", 27),
  ("6.1", 33),
  ("7", 31),
  ("7.8", 55),
  ("9", 42),
]

fn main() {
  observations = trips.map(((distance, minutes)) => Observation {
    predictors: [Fraction.read(distance) else panic("each distance is a number")],
    outcome: Fraction.from_int(minutes),
  })

  percents = [10, 50, 90]
  report = quantile.fit(observations, percents.map(percent => Fraction.percent(percent)))
  for at, line in report.fits {
    formula = "{line.intercept.to_fixed(2)} min + {line.slopes[0].to_fixed(2)} min/km"
    Console.print("{percents[at]}th percentile: {formula}, pinned by trips {line.support}")
  }

  for crossing in report.crossings {
    (lower, higher) = (percents[crossing.lower], percents[crossing.higher])
    Console.print("At trip {crossing.row}, the {lower}th is above the {higher}th.")
  }

  slow_end = report.fits[2].predict([Fraction.from_int(6)])
  Console.print("For 6 km, promise {slow_end.to_fixed(0, :ceiling)} minutes.")
}
