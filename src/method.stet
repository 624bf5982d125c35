// The ways to turn a block's floats into codes, which are numbers of one width.

must not panic

import cursor { Cursor }
import ./decimal { Scale }
import ./dictionary { Dictionary }
import ./float { Precision }
import ./layout { Impossible }
import ./packing { Width }

pub type Method = raw | decimal(Scale) | dictionary(Dictionary)

// Proposes a code for each float. It's for the caller to check that they give the floats back.
pub fn Method.codes(self, patterns: [u64], precision: Precision) -> List<u64> {
  match self {
    :raw => patterns
    :decimal(scale) => scale.codes(patterns, precision)
    :dictionary(entries) => entries.codes(patterns)
  }
}

pub fn Method.patterns(self, codes: [u64], precision: Precision) -> List<u64> {
  match self {
    :raw => codes
    :decimal(scale) => scale.patterns(codes, precision)
    :dictionary(entries) => entries.patterns(codes)
  }
}

pub fn Method.width(self, precision: Precision) -> Width {
  match self {
    :raw => precision.width()
    :decimal(scale) => scale.width
    :dictionary(entries) => entries.width()
  }
}

pub fn Method.parameter_size(self) -> u8 {
  match self {
    :raw => 0
    :decimal(_) => decimal.parameter_size
    :dictionary(entries) => entries.parameter_size()
  }
}

pub fn Method.write(self, edit out: List<u8>) {
  match self {
    :raw => out.push(0)
    :decimal(scale) => {
      out.push(1)
      scale.write(edit out)
    }
    :dictionary(entries) => {
      out.push(2)
      entries.write(edit out)
    }
  }
}

pub fn read(edit input: Cursor, precision: Precision) -> Method {
  match input.u8() {
    0 => :raw
    1 => :decimal(decimal.read(edit input))
    2 => :dictionary(dictionary.read(edit input, precision))
    else => fail Impossible {}
  }
}
