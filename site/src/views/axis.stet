// Maps a range of values onto a range of a drawing's coordinates.
pub data Axis { low: Int, high: Int, start: F64, end: F64 } where low < high

pub fn Axis.place(self, value: Int) -> F64 {
  @start + (@end - @start) * F64(value - @low) / F64(@high - @low)
}

pub fn Axis.has(self, value: Int) -> Bool { @low <= value <= @high }

// Up to six round numbers in the range, counted in `unit`s.
pub fn Axis.ticks(self, unit: Int) -> List<Int> {
  steps = [1, 2, 5, 10, 20, 50, 100, 200, 500, 1000, 2000, 5000]
  step = steps.first_where(step => (@high - @low) / (step * unit) < 6) else 10_000

  var ticks = List<Int>()
  for count in @low.ceil_div(step * unit)..=@high / (step * unit) { ticks.push(count * step) }
  ticks
}

expect Axis { low: 100, high: 300, start: 50.0, end: 10.0 }.place(150) == 40.0
expect Axis { low: 5600, high: 13_800, start: 0.0, end: 1.0 }.ticks(100) == [60, 80, 100, 120]
