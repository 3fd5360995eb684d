// Grows many sketches together, a value at a time, until they're all dense. Its arguments are how
// many there are, and any of "made_dense" and "own_values". test/memory_of_process.py measures it.
import tasks

import hll { Key, Sketch }

fn main() {
  args = Env.args()
  count = args[0].to_int() else panic("it's a number")
  has_own_values = args.has("own_values")

  var empty = Sketch(Key("sixteen byte key"))
  if args.has("made_dense") { empty.make_dense() }
  var sketches = List.filled(count, empty)
  for n in 0..6000 {
    for at in 0..count {
      sketches[at].add(if has_own_values { "{at}v{n}" } else { "v{n}" })
    }
  }

  // A program that has tasks gets another allocator, which keeps more of what's freed.
  estimate = tasks.isolated(() => sketches[0].estimate())
  Console.print("{estimate}")
}
