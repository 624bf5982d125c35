// The floats in a body that their codes don't give back, which are stored whole.

must not panic

import cursor { Cursor }
import ./float { Precision }
import ./layout { Count, Impossible, block_length }
import ./packing

pub data Exception { position: u16, pattern: u64 }

// Whether a body of `count` floats could have these exceptions.
pub spec fn fits(exceptions: [Exception], count: Int, precision: Precision) -> Bool {
  exceptions.size <= count and are_apart(exceptions) and every exception in exceptions {
    exception.position < count and exception.pattern <= packing.mask(precision.width())
  }
}

spec fn are_apart(exceptions: [Exception]) -> Bool {
  every j in 0..exceptions.size {
    every i in 0..j { exceptions[i].position != exceptions[j].position }
  }
}

pub spec fn size(length: Int, precision: Precision) -> Int { 2 + length * (2 + precision.size()) }

spec fn Exception.is_at(self, bytes: [u8], at: Int, precision: Precision) -> Bool {
  bytes.le16(at) == @position and match precision {
    :single => bytes.le32(at + 2) is some(pattern) and pattern == @pattern
    :double => bytes.le64(at + 2) == @pattern
  }
}

pub spec fn is_written_as(exceptions: [Exception], precision: Precision, bytes: [u8]) -> Bool {
  bytes.size == size(exceptions.size, precision)
    and bytes.load_le16(0) == exceptions.size
    and every i, exception in exceptions { exception.is_at(bytes, size(i, precision), precision) }
}

pub fn write(exceptions: [Exception], precision: Precision, edit out: List<u8>) {
  proved require fits(exceptions, block_length, precision)

  claim out.starts_with(old out) and is_written_as(exceptions, precision, out[old out.size..])

  out.put_le16(u16(exceptions.size))
  spec before = out
  for done, exception in exceptions {
    invariant out.size == old out.size + size(done, precision) and out.starts_with(before)
    invariant every i in 0..done {
      exceptions[i].is_at(out, old out.size + size(i, precision), precision)
    }

    out.put_le16(exception.position)
    match precision {
      :single => out.put_le32(u32(exception.pattern))
      :double => out.put_le64(exception.pattern)
    }
  }
}

pub fn read(edit input: Cursor, count: Count, precision: Precision) -> List<Exception> {
  spec bytes = old input.rest
  claim if succeeds {
    end = size(result.size, precision)
    fits(result, count, precision)
      and end <= bytes.size
      and is_written_as(result, precision, bytes[..end])
      and input.rest == bytes[end..]
  }

  claim every written: List<Exception> {
    end = size(written.size, precision)
    if fits(written, count, precision)
        and end <= bytes.size
        and is_written_as(written, precision, bytes[..end]) {
      succeeds and result == written and input.rest == bytes[end..]
    }
  }

  exception_count = input.le16()
  if exception_count > count { fail Impossible {} }

  var exceptions = List<Exception>(), is_listed = [false; block_length]
  for done in 0..exception_count {
    invariant exceptions.size == done and fits(exceptions, count, precision)
    invariant size(done, precision) <= bytes.size and input.rest == bytes[size(done, precision)..]
    invariant every i in 0..done { exceptions[i].is_at(bytes, size(i, precision), precision) }
    invariant every at in 0..block_length {
      is_listed[at] == any exception in exceptions { exception.position == at }
    }

    position = input.le16()
    if position >= count { fail Impossible {} }

    // With two at one position, one float would be lost, and the report would count both.
    if is_listed[position] { fail Impossible {} }
    is_listed[position] = true

    pattern = if precision is :single { u64(input.le32()) } else { input.le64() }
    exceptions.push(Exception { position, pattern })
  }

  exceptions
}
