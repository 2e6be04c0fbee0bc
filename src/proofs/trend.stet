// The lemmas for trend.stet. Most turn positions among the sorted runs into counts and totals.
part of trend

spec fn is_sorted(runs: [Sharpening]) -> Bool {
  every i in 0..runs.size {
    every j in i..runs.size { runs[i].run.gears <= runs[j].run.gears }
  }
}

spec fn are_counted_in_order(sharpenings: [Sharpening], runs: [Sharpening]) -> Bool {
  is_permutation(runs, sharpenings.filter(is_counted)) and is_sorted(runs)
}

// If `passes` picks out one slice of the sorted runs, that slice's size is its count.
proof fn count_is_slice(
  sharpenings: [Sharpening],
  runs: [Sharpening],
  from: Int,
  to: Int,
  passes: fn(Sharpening) -> Bool,
) {
  require is_permutation(runs, sharpenings.filter(is_counted)) and 0 <= from <= to <= runs.size
  require every i in 0..runs.size { passes(runs[i]) == (from <= i < to) }
  claim sharpenings.count(it => is_counted(it) and passes(it)) == to - from

  prove every n in 0..=runs.size { runs[..n].count(passes) == max(0, min(n, to) - from) }
  prove sharpenings.filter(is_counted).count(passes) == to - from
}

// The runs that are shorter than `length` are those before `at`.
proof fn splits_at(sharpenings: [Sharpening], runs: [Sharpening], length: Int, at: Int) {
  require is_permutation(runs, sharpenings.filter(is_counted)) and 0 <= at <= runs.size
  require every i in 0..runs.size { (runs[i].run.gears < length) == (i < at) }
  claim sharpenings.count(it => is_counted(it) and it.run.gears < length) == at
  claim sharpenings.count(it => is_counted(it) and it.run.gears >= length) == runs.size - at

  count_is_slice(sharpenings, runs, 0, at, it => it.run.gears < length)
  count_is_slice(sharpenings, runs, at, runs.size, it => it.run.gears >= length)
}

// Each cut divides the runs, and each way of dividing them is a cut.
proof fn cuts_divide(sharpenings: [Sharpening], runs: [Sharpening]) {
  require are_counted_in_order(sharpenings, runs)
  claim every at in 0..runs.size {
    if can_cut(runs, at) { divides(sharpenings, runs[at].run.gears) }
  } by {
    if can_cut(runs, at) { splits_at(sharpenings, runs, runs[at].run.gears, at) }
  }

  claim every length: Int {
    if divides(sharpenings, length) {
      can_cut(runs, runs.partition_point(it => it.run.gears < length))
    }
  } by {
    splits_at(sharpenings, runs, length, runs.partition_point(it => it.run.gears < length))
  }
}

// The runs between two cuts are all the runs of those lengths.
proof fn holds_its_lengths(sharpenings: [Sharpening], runs: [Sharpening], from: Int, to: Int) {
  require are_counted_in_order(sharpenings, runs) and 0 <= from < to <= runs.size
  require (from == 0 or can_cut(runs, from)) and (to == runs.size or can_cut(runs, to))

  claim sharpenings.count(it => {
    is_counted(it) and runs[from].run.gears <= it.run.gears <= runs[to - 1].run.gears
  }) == to - from

  claim total_in(sharpenings, runs[from].run.gears, runs[to - 1].run.gears, it => it.run.gears)
    == meaning.sums_of(runs[from..to]).gears
  claim total_in(sharpenings, runs[from].run.gears, runs[to - 1].run.gears, it => it.ground.units)
    == meaning.sums_of(runs[from..to]).microns

  (shortest, longest) = (runs[from].run.gears, runs[to - 1].run.gears)
  count_is_slice(sharpenings, runs, from, to, it => shortest <= it.run.gears <= longest)
  total_is_slice(sharpenings, runs, from, to, shortest, longest, it => it.run.gears)
  total_is_slice(sharpenings, runs, from, to, shortest, longest, it => it.ground.units)
}

// If some lengths pick out one slice of the sorted runs, their total is that slice's.
proof fn total_is_slice(
  sharpenings: [Sharpening],
  runs: [Sharpening],
  from: Int,
  to: Int,
  shortest: Int,
  longest: Int,
  amount: fn(Sharpening) -> Int,
) {
  require is_permutation(runs, sharpenings.filter(is_counted)) and 0 <= from <= to <= runs.size
  require every i in 0..runs.size {
    (shortest <= runs[i].run.gears <= longest) == (from <= i < to)
  }

  claim total_in(sharpenings, shortest, longest, amount)
    == runs[from..to].sum(it => if is_counted(it) { amount(it) } else { 0 })

  prove total_in(sharpenings, shortest, longest, amount)
    == runs.sum(it => if shortest <= it.run.gears <= longest { amount(it) } else { 0 })
  prove every n in 0..=runs.size {
    runs[..n].sum(it => if shortest <= it.run.gears <= longest { amount(it) } else { 0 })
      == runs[from..max(from, min(n, to))].sum(it => if is_counted(it) { amount(it) } else { 0 })
  }
}

proof fn cheaper_is_transitive(a: Band, b: Band, c: Band) {
  require metal(a, b) < metal(b, a) and metal(b, c) <= metal(c, b)
  claim metal(a, c) < metal(c, a)

  prove metal(a, b) * c.gears < metal(b, a) * c.gears
  prove metal(b, c) * a.gears <= metal(c, b) * a.gears
}
