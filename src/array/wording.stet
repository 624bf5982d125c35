// The words that reports and errors print.

part of floatpack

Filler is Shown {
  fn text(self) -> Text {
    "filler {@precision.show(@pattern)} for {@count.with_noun("float", "floats")}"
  }
}

Method is Shown {
  fn text(self) -> Text {
    match self {
      :raw => "raw"
      :decimal(places) => "integers times 1e{-places}"
      :dictionary(width) => "a dictionary of {width} leading bits"
      :series(places) => "a series of integers times 1e{-places}"
    }
  }
}

BlockReport is Shown {
  fn text(self) -> Text {
    exceptions = @exception_count.with_noun("exception", "exceptions")
    filler = if @filler is some(found) { ", {found}" } else { "" }
    "{@count.with_noun("float", "floats")} in {@size} bytes: {@method}, "
      + "{@bits_per_value.with_noun("bit", "bits")} each, {exceptions}{filler}"
  }
}

Error is Shown {
  fn text(self) -> Text {
    match self {
      :unknown_format => "these bytes aren't compressed floats, or are from a later version"
      :truncated => "the compressed floats are cut short"
      :bad_block(index) => "block {index} is damaged"
      :trailing_bytes => "there's more data after the last block"
      :wrong_precision(stored) => "these floats have {stored.width()} bits, so ask for such a type"
      :nan_would_change(index) => "float {index} is a NaN that only a u64 or a u32 can keep"
    }
  }
}
