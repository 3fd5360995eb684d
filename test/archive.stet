// Combines a year of hourly sketches at mixed precisions, and then lowers and fits the result.
// One hour a day is busy enough to be dense even at precision 18, and the rest are sparse.
import hll { Key, Precision, Sketch }

const hour_count = 365 * 24
const hourly_precisions: [Precision; 5] = [18, 17, 18, 16, 18]

fn main() -> u8 {
  key = Key("sixteen byte key")
  var hours = List<Sketch>(), at_16 = Sketch(key, 16), at_10 = Sketch(key, 10)
  for hour in 0..hour_count {
    var sketch = Sketch(key, hourly_precisions[hour % hourly_precisions.size])
    for n in 1000 * hour..1000 * hour + (if hour % 24 == 23 { 80_000 } else { 50 }) {
      visitor = u64(n).le_bytes()
      sketch.add(visitor)
      at_16.add(visitor)
      at_10.add(visitor)
    }

    hours.push(sketch)
  }

  start = Clock.monotonic()
  year = Sketch.combine(hours, least_precision: 16)
  shrunk = Sketch.combine(hours.map(hour => hour.lowered(10)))
  fitted = hours.map(hour => hour.fitted(1000))
  Console.print("combined, lowered and fitted {hours.size} sketches in {Clock.monotonic() - start}")

  is_right = year.to_bytes() == at_16.to_bytes()
    and [shrunk, year.fitted(1000), Sketch.combine(fitted)].all(
      each => each.to_bytes() == at_10.to_bytes()
    )
    and fitted.all(hour => hour.to_bytes().size <= 1000)
  if is_right { 0 } else { 1 }
}
