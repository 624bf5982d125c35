// The floats in a block that their codes don't give back, which are stored whole.

must not panic

import cursor { Cursor }
import ./float { Precision }
import ./layout { Count, Impossible, block_length }
import ./packing

pub data Exception { position: u16, pattern: u64 }

// Whether a block of `count` floats could have these exceptions.
pub spec fn fits(exceptions: [Exception], count: Int, precision: Precision) -> Bool {
  exceptions.size <= count and every exception in exceptions {
    exception.position < count and exception.pattern <= packing.mask(precision.width())
  }
}

pub fn write(exceptions: [Exception], precision: Precision, edit out: List<u8>) {
  proved require fits(exceptions, block_length, precision)

  claim out.size == old out.size + 2 + exceptions.size * (2 + precision.size())

  out.put_le16(u16(exceptions.size))
  for exception in exceptions {
    out.put_le16(exception.position)
    match precision {
      :single => out.put_le32(u32(exception.pattern))
      :double => out.put_le64(exception.pattern)
    }
  }
}

pub fn read(edit input: Cursor, count: Count, precision: Precision) -> List<Exception> {
  claim if succeeds { fits(result, count, precision) }

  exception_count = input.le16()
  if exception_count > count { fail Impossible {} }

  var exceptions = List<Exception>()
  for _ in 0..exception_count {
    position = input.le16()
    if position >= count { fail Impossible {} }
    pattern = if precision is :single { u64(input.le32()) } else { input.le64() }
    exceptions.push(Exception { position, pattern })
  }

  exceptions
}
