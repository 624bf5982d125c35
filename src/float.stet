// The kinds of float that can be stored. The rest of the package only sees their bit patterns, each
// in a u64, and so it can't change a NaN by accident.

must not panic

pub type Precision = single | double

// Returns the number of bits in a float.
pub inline fn Precision.width(self) -> Int {
  if self is :single { 32 } else { 64 }
}

// Returns the number of bytes in a float.
pub inline fn Precision.size(self) -> Int { @width() / 8 }

// Returns the number that a bit pattern stands for. Every F32 is exact as an F64.
pub inline fn Precision.value(self, pattern: u64) -> F64 {
  if self is :single { F32.from_bits(u32.wrap(pattern)) } else { F64.from_bits(pattern) }
}

// Returns the bit pattern of the nearest float of this precision.
pub inline fn Precision.pattern(self, value: F64) -> u64 {
  if self is :single { F32(value).bits() } else { value.bits() }
}

// Returns the nearest float of this precision.
pub inline fn Precision.round(self, value: F64) -> F64 {
  if self is :single { F32(value) } else { value }
}

// Returns the float in the fewest digits that give it in this precision.
pub fn Precision.show(self, pattern: u64) -> Text {
  if pattern == @pattern(-0.0) { return "-0" }  // Stet prints it as 0.
  if self is :single { "{F32(@value(pattern))}" } else { "{@value(pattern)}" }
}

pub trait Value: Plain + Copy {
  const precision: Precision

  pattern(self) -> u64
    claim Self.precision is :double or result <= u32.max_value()

  // A single-precision float only uses the low 32 bits.
  from_pattern(pattern: u64) -> Self
}

pub F64 is Value {
  precision = :double
  fn pattern(self) -> u64 { @bits() }
  fn from_pattern(pattern: u64) -> F64 { F64.from_bits(pattern) }
}

pub F32 is Value {
  precision = :single
  fn pattern(self) -> u64 { @bits() }
  fn from_pattern(pattern: u64) -> F32 { F32.from_bits(u32.wrap(pattern)) }
}

pub u64 is Value {
  precision = :double
  fn pattern(self) -> u64 { self }
  fn from_pattern(pattern: u64) -> u64 { pattern }
}

pub u32 is Value {
  precision = :single
  fn pattern(self) -> u64 { self }
  fn from_pattern(pattern: u64) -> u32 { u32.wrap(pattern) }
}
