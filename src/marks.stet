// A set of numbers in a fixed range, with a bit for each.
import ./show { max_khz }

// Wide enough for the sum or the difference of two frequencies.
pub type Offset = Int where -max_khz <= it <= 2 * max_khz

pub type Marks { low: Offset, high: Offset, words: List<u64> }

// Both ends are included. The extra word lets `mark_shifted` read two at a time.
pub fn Marks.new(low: Offset, high: Offset) -> Marks {
  Marks { low, high, words: List.filled((high - low) / 64 + 2, u64(0)) }
}

pub fn Marks.has(self, number: Int) -> Bool {
  bit = number - @low
  ((@words[bit >> 6] >> (bit & 63)) & 1) == 1
}

// Marks each x in the range for which `times` * x is at most `reach` from `center`.
pub inline fn Marks.mark_near(edit self, times: Int, center: Int, reach: Int) {
  (from, to) = (center - reach - times * @low, center + reach - times * @low)
  if to < 0 or from > times * (@high - @low) { return }

  var first = (max(from, 0) + times - 1) / times
  last = min(to / times, @high - @low)
  while first <= last {
    end = min(last, first | 63)
    @words[first >> 6] |= (u64.max_value() >> (63 - (end - first))) <<% (first & 63)
    first = end + 1
  }
}

// Marks each x in the range for which `other` has x - `shift`.
pub fn Marks.mark_shifted(edit self, other: Marks, shift: Int) {
  require other.low <= @low - shift, @high - shift <= other.high

  start = @low - shift - other.low
  (source, offset) = (other.words[start >> 6..], start & 63)
  for index in 0..@words.size - 1 {
    @words[index] |= (source[index] >> offset) | ((source[index + 1] <<% 1) <<% (63 - offset))
  }
}
