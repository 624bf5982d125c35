// The ways to turn a body's floats into codes, which are numbers of one width.

must not panic

import cursor { Cursor }
import ./decimal { Scale }
import ./dictionary { Dictionary }
import ./float { Precision }
import ./layout { Impossible, block_length }
import ./packing { Width }
import ./series { Series }

pub type Method = raw | decimal(Scale) | dictionary(Dictionary) | series(Series)

pub fn Method.patterns(self, codes: [u64], precision: Precision) -> List<u64> {
  require codes.size <= block_length

  claim if @suits(precision) and packing.all_fit(codes, @width(precision)) {
    packing.all_fit(result, precision.width())
  }

  match self {
    :raw => codes
    :decimal(scale) => scale.patterns(codes, precision)
    :dictionary(entries) => entries.patterns(codes)
    :series(steps) => steps.patterns(codes, precision)
  }
}

// Whether each of these codes stands for a float.
pub spec fn Method.can_decode(self, codes: [u64], precision: Precision) -> Bool {
  packing.all_fit(codes, @width(precision)) and match self {
    :raw | :dictionary(_) => true
    :decimal(scale) => scale.gives_short_digits(codes)
    :series(steps) => steps.gives_short_digits(codes)
  }
}

pub fn Method.allows(self, codes: [u64], precision: Precision) -> Bool {
  proved require packing.all_fit(codes, @width(precision))

  claim result == @can_decode(codes, precision)

  match self {
    :raw | :dictionary(_) => true
    :decimal(scale) => scale.allows(codes)
    :series(steps) => steps.allows(codes)
  }
}

pub fn Method.width(self, precision: Precision) -> Width {
  match self {
    :raw => precision.width()
    :decimal(scale) => scale.width
    :dictionary(entries) => entries.width()
    :series(steps) => steps.width
  }
}

pub fn Method.parameter_size(self) -> u8 {
  match self {
    :raw => 0
    :decimal(_) => decimal.parameter_size
    :dictionary(entries) => entries.parameter_size()
    :series(_) => series.parameter_size
  }
}

// Whether a reader accepts this method for floats of this precision.
pub spec fn Method.suits(self, precision: Precision) -> Bool {
  if self is :dictionary(entries) { entries.suits(precision) } else { true }
}

pub fn Method.number(self) -> u8 {
  match self {
    :raw => 0
    :decimal(_) => 1
    :dictionary(_) => 2
    :series(_) => 3
  }
}

pub spec fn Method.is_written_as(self, bytes: [u8]) -> Bool {
  bytes.size == 1 + @parameter_size() and bytes[0] == @number() and match self {
    :raw => true
    :decimal(scale) => scale.is_written_as(bytes[1..])
    :dictionary(entries) => entries.is_written_as(bytes[1..])
    :series(steps) => steps.is_written_as(bytes[1..])
  }
}

pub fn Method.write(self, edit out: List<u8>) {
  claim out.starts_with(old out) and @is_written_as(out[old out.size..])

  match self {
    :raw => out.push(0)
    :decimal(scale) => {
      out.push(1)
      scale.write(edit out)
    }
    :dictionary(entries) => {
      out.push(2)
      entries.write(edit out)
    }
    :series(steps) => {
      out.push(3)
      steps.write(edit out)
    }
  }
}

pub fn read(edit input: Cursor, precision: Precision) -> Method {
  spec bytes = old input.rest
  claim if succeeds {
    end = 1 + result.parameter_size()
    result.suits(precision)
      and end <= bytes.size
      and result.is_written_as(bytes[..end])
      and input.rest == bytes[end..]
  }

  claim every written: Method {
    end = 1 + written.parameter_size()
    if written.suits(precision) and end <= bytes.size and written.is_written_as(bytes[..end]) {
      succeeds and result == written and input.rest == bytes[end..]
    }
  }

  match input.u8() {
    0 => :raw
    1 => :decimal(decimal.read(edit input))
    2 => :dictionary(dictionary.read(edit input, precision))
    3 => :series(series.read(edit input))
    else => fail Impossible {}
  }
}
