// Why there are only so many supports to visit. Read as digits, each one spells a different number.
part of simplex

spec fn is_choice(support: [Size], dataset: Dataset) -> Bool {
  support.size == dataset.width and every row in support { row < dataset.rows.size }
}

spec fn spelled(digits: [Size], base: Int) -> Int {
  last = digits.last() else return 0
  spelled(digits[..digits.size - 1], base) * base + last
}

proof fn spelling_is_in_range(digits: [Size], base: Int) {
  require every digit in digits { digit < base }

  claim 0 <= spelled(digits, base) < base.power(digits.size)

  if digits.size > 0 { spelling_is_in_range(digits[..digits.size - 1], base) }
}

proof fn spellings_differ(a: [Size], b: [Size], base: Int) {
  require a.size == b.size, spelled(a, base) == spelled(b, base)
  require every digit in a { digit < base }, every digit in b { digit < base }

  claim a == b

  if a.size > 0 {
    last = a.size - 1

    spellings_differ(a[..last], b[..last], base)
  }
}

proof fn choices_are_limited(supports: [List<Size>], dataset: Dataset) {
  require supports.all_distinct(support => support)
  require every support in supports { is_choice(support, dataset) }

  claim supports.size <= dataset.rows.size.power(dataset.width)

  base = dataset.rows.size
  prove every support in supports { 0 <= spelled(support, base) < base.power(dataset.width) } by {
    spelling_is_in_range(support, base)
  }

  prove every later in 0..supports.size {
    every at in 0..later {
      spelled(supports[later], base) != spelled(supports[at], base)
    }
  } by {
    spellings_differ(supports[later], supports[at], base)
  }

  pigeonhole_in_range(supports, support => spelled(support, base), 0, base.power(dataset.width))
}
