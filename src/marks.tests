import random

fn Marks.list(self) -> List<Int> {
  List.filled_by(@high - @low + 1, index => @low + index).filter(number => @has(number))
}

test "marking near a center marks just the numbers whose multiples are within reach" (seed: u32) {
  var rng = random.new(seed)
  low = rng.between(-200, 200)
  var marks = Marks(low, low + rng.below(300))
  (times, center, reach) = (rng.between(1, 3), rng.between(-600, 900), rng.between(-1, 150))
  marks.mark_near(times, center, reach)

  for number in marks.low..=marks.high {
    expect marks.has(number) == ((times * number - center).abs() <= reach)
  }
}

test "marks can be shifted by any distance, up to both ends of their range" {
  var source = Marks(-100, 300), target = Marks(0, each(0, 63, 64, 127, 200))
  for center in [-100, -37, 0, 63, 150, 300] { source.mark_near(1, center, 1) }

  shift = each(-100..=100)
  target.mark_shifted(source, shift)
  expect target.list()
    == source.list().map(number => number + shift).filter(number => 0 <= number <= target.high)
}
