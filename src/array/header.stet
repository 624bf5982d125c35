// The bytes before an array's first block.

part of floatpack

const signature: [u8; 2] = ['F', 'P']

type Version = u8 where 1 <= it <= 2

// Returns the first version of the format in which a block can start with this byte.
fn version_for(first_byte: u8) -> Version {
  if first_byte <= 2 { 1 } else { 2 }
}

data Header { version: Version, precision: Precision, count: Size }

fn block_count(float_count: Size) -> Size { float_count.ceil_div(block_length) }

fn Header.write(self, edit out: List<u8>) {
  out.extend(signature)
  out.extend([@version, u8(@precision.size())])
  leb128.put(edit out, u64(@count))
}

// Changes the version in the header that these bytes start with.
fn set_version(edit bytes: [u8], version: Version) {
  require bytes.size > signature.size

  bytes[signature.size] = version
}

// For claims, which can't make a call that edits its argument.
fn header_of(bytes: [u8]) -> Header fails Error {
  var input = cursor.new(bytes)
  read_header(edit input)
}

fn read_header(edit input: Cursor) -> Header fails Error {
  spec bytes = old input.rest
  claim if succeeds {
    end = bytes.size - input.rest.size
    has_header(bytes, result.precision, result.count, end)
      and result.version == bytes[2]
      and input.rest == bytes[end..]
  }

  claim every header: Header {
    every end: Size {
      if has_header(bytes, header.precision, header.count, end) and header.version == bytes[2] {
        succeeds and result == header and input.rest == bytes[end..]
      }
    }
  }

  {
    start = input.bytes(signature.size + 1)
    if start[..signature.size] != signature { fail Error.unknown_format }
    version = Version.of(start[signature.size]) else fail Error.unknown_format
    precision: Precision = match input.u8() {
      4 => :single
      8 => :double
      else => fail Error.unknown_format
    }

    Header { version, precision, count: read_count(edit input) }
  } catch cursor.Error(problem) {
    fail if problem.kind is :truncated { Error.truncated } else { Error.unknown_format }
  }
}

// A count that's longer than it needs to be is refused. One flipped bit can make it so, and it has
// then swallowed the first byte of a block.
fn read_count(edit input: Cursor) -> Size {
  claim if succeeds { old input.rest == leb128.encoding(result) + input.rest }
  claim every count: Size {
    every end: Size {
      if end <= (old input.rest).size and (old input.rest)[..end] == leb128.encoding(count) {
        succeeds and result == count and input.rest == (old input.rest)[end..]
      }
    }
  }

  bytes = input.rest
  count = input.varint_size()
  var shortest = List<u8>()
  leb128.put(edit shortest, u64(count))
  if bytes[..bytes.size - input.remaining()] != shortest { fail Error.unknown_format }
  count
}
