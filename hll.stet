// A keyed HyperLogLog sketch, which estimates how many distinct values it has been given.
//
//     key = hll.Key(secret)  // The secret is 16 random bytes that every shard shares.
//     var visitors = hll.Sketch(key)
//     visitors.add("ann")
//     count = visitors.estimate().round()

pub module

part src/combining
part src/proofs/combined_sketches
part src/proofs/equal_sketches
part src/proofs/lowered_sketches
part src/proofs/values

must not panic

import ./src/estimator
import ./src/format
import ./src/keying
import ./src/proofs/crowding
import ./src/proofs/lowered_ranks { lowered_rank }
import ./src/range
import ./src/registers { Registers }
import ./src/update { Update, index_of, rank_of }

// A sketch has 2^precision registers, and a standard error of about 1.04 / sqrt(2^precision).
pub type Precision = update.Precision

pub type Key = keying.Key
pub type WrongKeySize = keying.WrongKeySize
pub type LoadError = format.LoadError
pub type EstimateRange = range.EstimateRange

// The fields are `internal` so that proved.stet can state its laws. Users can't see them.
pub type Sketch { internal readonly key: Key, internal readonly registers: Registers }

pub type MergeError = different_key | different_precision

MergeError is Shown {
  fn text(self) -> Text {
    match self {
      :different_key => "the sketches have different keys"
      :different_precision => "the sketches have different precisions"
    }
  }
}

pub data HigherPrecision { requested: Precision, current: Precision }

HigherPrecision is Shown {
  fn text(self) -> Text {
    "a sketch of precision {@current} can't be raised to {@requested}"
  }
}

// A position counts from 0, and is that of the first sketch in the list that's at fault.
pub type CombineError = no_sketches | different_key(Size) | precision_too_low(Size)

CombineError is Shown {
  fn text(self) -> Text {
    match self {
      :no_sketches => "there are no sketches to combine"
      :different_key(at) => "the sketch at position {at} has a different key from the first"
      :precision_too_low(at) =>
        "the sketch at position {at} has a precision below the least allowed"
    }
  }
}

// `needed` is how many bytes the sketch saves in at precision 4.
pub data TooFewBytes { needed: Size }

TooFewBytes is Shown {
  fn text(self) -> Text {
    "the sketch needs {@needed} bytes, even at the lowest precision"
  }
}

// Makes an empty sketch. At the default precision, it grows to 16 KB, and its error is about 0.8%.
pub fn Sketch.new(key: Key, precision: Precision = 14) -> Sketch {
  claim result.key == key, result.precision() == precision, not result.is_dense()
  claim every index in 0..result.register_count() { result.register(index) == 0 }

  Sketch { key, registers: Registers(precision) }
}

// Counts a value, which can be text or bytes. Adding it again changes nothing.
pub fn Sketch.add(edit self, value: [u8]) {
  spec hash = keying.hash(old @key, value)

  claim terminates
  claim @matches(old self)
  claim @is_dense() == ((old self).is_dense() or @is_crowded())
  claim every index in 0..@register_count() {
    @register(index)
      == if index == index_of(hash, @precision()) {
        max(Int((old self).register(index)), rank_of(hash, @precision()))
      } else {
        Int((old self).register(index))
      }
  }

  @registers.raise(Update.from_hash(keying.hash(@key, value), @precision()))
}

// Estimates how many distinct values have been added. It's 0 for an empty sketch. It's infinite
// only if every register has the highest rank, which takes some 2^64 values, or forged bytes.
pub fn Sketch.estimate(self) -> F64 {
  claim terminates

  estimator.estimate(@registers.histogram(), @precision())
}

// Returns a low and a high estimate, which are whole numbers, or infinite if the estimate is. They
// aren't a guarantee: the true count falls outside them about one time in twenty, or less often.
// That's over many keys or separate sets of values, so asking again about mostly the same values
// isn't a second opinion.
pub fn Sketch.estimate_range(self) -> EstimateRange {
  spec set_count = @set_count()
  spec margin = (if @is_crowded() { 2.08 } else { 1.5 }) / F64(@register_count()).sqrt()

  claim terminates
  claim identical(result.low, max((@estimate() / (1.0 + margin)).floor(), F64(set_count)))
  claim identical(result.high, (@estimate() / (1.0 - margin)).ceil())
  claim result.is_around(@estimate(), set_count)

  range.estimate_range(@registers.histogram(), @precision())
}

// Counts every value that the other sketch has counted, as if each had been added to this one.
pub fn Sketch.merge(edit self, other: Sketch) fails MergeError {
  claim terminates
  claim fails == not (old self).matches(other)
  claim (fails :different_key) == (old @key != other.key)
  claim if fails { identical(self, old self) }
  claim @matches(old self)
  claim if succeeds {
    @is_dense() == ((old self).is_dense() or other.is_dense() or @is_crowded())
  }

  claim if succeeds {
    every index in 0..@register_count() {
      @register(index) == max((old self).register(index), other.register(index))
    }
  }

  if @key != other.key { fail :different_key }
  if @precision() != other.precision() { fail :different_precision }
  @registers.merge(other.registers)
}

// Returns the sketch that the same values would have made at a lower precision, or at the same one.
// Each step down multiplies the standard error by about 1.4, and can't be undone.
pub fn Sketch.lowered(self, precision: Precision) -> Sketch fails HigherPrecision {
  claim terminates
  claim fails == (precision > @precision())
  claim if succeeds {
    result.precision() == precision and result.is_lowered_from(self)
  }

  if precision > @precision() {
    fail HigherPrecision { requested: precision, current: @precision() }
  }

  Sketch { key: @key, registers: @registers.lowered(precision) }
}

// Returns a sketch of all that the sketches have counted, at the lowest precision among them. One
// coarse sketch makes the whole result coarse, so give the least precision that you'll accept.
pub fn Sketch.combine(sketches: [Sketch], least_precision: Precision = 4) -> Sketch
    fails CombineError {
  spec has_one_key = every sketch in sketches { sketch.key == sketches[0].key }

  claim terminates
  claim if succeeds {
    result.is_combined_from(sketches) and result.precision() >= least_precision
  }

  claim (fails :no_sketches) == sketches.is_empty()
  claim (fails :different_key(_)) == not has_one_key
  claim (fails :precision_too_low(_))
    == (has_one_key and any sketch in sketches { sketch.precision() < least_precision })
  claim if fails :different_key(at) {
    sketches.find_where(sketch => sketch.key != sketches[0].key) == at
  }

  claim if fails :precision_too_low(at) {
    sketches.find_where(sketch => sketch.precision() < least_precision) == at
  }

  key = common_key(sketches)
  precision = lowest_precision(sketches, least_precision)
  Sketch { key, registers: merged_registers(sketches, precision) }
}

// Returns the sketch lowered to the highest precision at which `to_bytes` gives at most
// `max_bytes`. If more values are added to the result, it may outgrow them, unless it's dense
// already.
pub fn Sketch.fitted(self, max_bytes: Int) -> Sketch fails TooFewBytes {
  claim terminates
  claim if succeeds {
    result.is_lowered_from(self) and result.to_bytes().size <= max_bytes
  }

  claim if succeeds { @is_too_large_above(result.precision(), max_bytes) }
  claim if fails TooFewBytes { needed } {
    needed > max_bytes and @is_too_large_above(4, max_bytes) and every lowest: Sketch {
      if lowest.is_lowered_from(self) and lowest.precision() == 4 { lowest.saved_size() == needed }
    }
  }

  proof each_step_down_is_lowered(self)

  var fitted = copy self
  while fitted.saved_size() > max_bytes {
    invariant fitted.is_lowered_from(self), @is_too_large_above(fitted.precision(), max_bytes)
    decreases fitted.precision()

    lower = Precision.of(fitted.precision() - 1)
      else fail TooFewBytes { needed: fitted.saved_size() }
    fitted.registers = fitted.registers.lowered(lower)
  }

  fitted
}

fn Sketch.saved_size(self) -> Size { format.saved_size(@registers) }

// Returns the sketch's saved form, which has an id for its key, but not the key.
pub fn Sketch.to_bytes(self) -> List<u8> {
  claim terminates
  claim @is_saved_as(result)

  format.encode(@registers, keying.id(@key))
}

// Loads what `to_bytes` returned. It needs the key that the sketch was made with. Bytes can be
// forged without that key, so only load them from a source that you trust.
pub fn Sketch.from_bytes(key: Key, bytes: [u8]) -> Sketch fails LoadError {
  claim terminates
  claim if succeeds { result.key == key and result.is_saved_as(bytes) }
  claim every saved: Sketch {
    if saved.key == key and saved.is_saved_as(bytes) { succeeds and identical(result, saved) }
  }

  Sketch { key, registers: format.decode(bytes, keying.id(key)) }
}

// Switches to dense registers now. A sketch does that by itself once they take less room, so this
// only saves time, for one that's sure to get many values.
pub fn Sketch.make_dense(edit self) {
  claim @is_dense(), @agrees_with(old self)

  @registers.make_dense()
}

pub fn Sketch.is_dense(self) -> Bool { @registers.is_dense() }

pub fn Sketch.precision(self) -> Precision { @registers.precision }

pub fn Sketch.register_count(self) -> Size {
  claim result == 1 << @precision()

  @registers.count()
}

// Returns the highest rank that a register has been given, or 0 if no value has landed in it.
pub fn Sketch.register(self, index: Int) -> u8 {
  require 0 <= index < @register_count()
  claim result <= 65 - @precision()

  @registers.rank(index)
}

// How many registers a value has landed in.
pub spec fn Sketch.set_count(self) -> Int { @registers.ranks().count(rank => rank > 0) }

// Whether more than a quarter of the registers are set, which is too many for a sparse sketch.
pub spec fn Sketch.is_crowded(self) -> Bool { @registers.is_crowded() }

// Whether the bytes are this sketch, in the format that's at the top of src/format.stet.
pub spec fn Sketch.is_saved_as(self, bytes: [u8]) -> Bool {
  format.is_saved_form(bytes, @registers, keying.id(@key))
}

// Whether two sketches have the same key and precision.
pub spec fn Sketch.matches(self, other: Sketch) -> Bool {
  @key == other.key and @precision() == other.precision()
}

// Whether two sketches match and have the same registers, however each of them is stored.
pub spec fn Sketch.agrees_with(self, other: Sketch) -> Bool {
  @matches(other)
    and every index in 0..@register_count() { @register(index) == other.register(index) }
}

// What a register would hold if the sketch were lowered to some precision.
pub spec fn Sketch.register_at(self, precision: Precision, index: Int) -> Int {
  lowered_rank(@registers.ranks(), @precision() - precision, index)
}

// Whether this is what the original becomes at this one's precision.
pub spec fn Sketch.is_lowered_from(self, original: Sketch) -> Bool {
  @key == original.key
    and @precision() <= original.precision()
    and @is_dense() == (original.is_dense() or @is_crowded())
    and every index in 0..@register_count() {
      @register(index) == original.register_at(@precision(), index)
    }
}

// Whether the sketch saves in more than `max_bytes`, if it's lowered to any precision above this.
pub spec fn Sketch.is_too_large_above(self, precision: Precision, max_bytes: Int) -> Bool {
  every other: Sketch {
    if other.is_lowered_from(self) and other.precision() > precision {
      other.saved_size() > max_bytes
    }
  }
}

// Whether this has the sketches' one key, their lowest precision, and their highest ranks.
pub spec fn Sketch.is_combined_from(self, sketches: [Sketch]) -> Bool {
  (every sketch in sketches { sketch.key == @key and sketch.precision() >= @precision() })
    and sketches.any(sketch => sketch.precision() == @precision())
    and @is_dense() == (sketches.any(sketch => sketch.is_dense()) or @is_crowded())
    and every index in 0..@register_count() {
      @register(index) == highest_register(sketches, @precision(), index)
    }
}

// The highest rank that any of the sketches would have in a register, at some precision.
pub spec fn highest_register(sketches: [Sketch], precision: Precision, index: Int) -> Int {
  claim result >= 0
  claim every sketch in sketches { sketch.register_at(precision, index) <= result }
  claim result == 0 or any sketch in sketches { sketch.register_at(precision, index) == result }

  last = sketches.last() else return 0
  max(
    highest_register(sketches[..sketches.size - 1], precision, index),
    last.register_at(precision, index),
  )
}
