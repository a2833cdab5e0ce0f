fn some_contents() -> Contents {
  Contents {
    label: "v1",
    depth: 1,
    step: 0.25,
    assumptions: [Assumption { name: "x", low: 0.0, high: 8.0 }],
    strips: [
      Strip { size: 1, width: 0, lowest: 64, bytes: [] },
      Strip { size: 2, width: 9, lowest: -64, bytes: two_numbers },
    ],
    limits: Limits {},
  }
}

const two_numbers: List<u8> = [0, 0, 2]

// Adds the checksum, as someone who made the bytes on purpose would.
fn sealed(bytes: [u8]) -> List<u8> { bytes.list() + crc.crc64(0, bytes).le_bytes() }

fn unsealed(limits: Limits = Limits {}) -> List<u8> {
  bytes = encode(Contents { ..some_contents(), limits })
  bytes[..bytes.size - 8].list()
}

test "contents read back" (label: Text, depth: Size, step: F64, assumptions: List<Assumption>) {
  bytes = encode(Contents { ..some_contents(), label, depth, step, assumptions })
  found = decode(bytes)
  expect found.label == label and found.depth == depth and found.step.bits() == step.bits()
  expect found.assumptions.size == assumptions.size and found.strips == some_contents().strips
  for at, range in found.assumptions {
    expect range.name == assumptions[at].name and range.low.bits() == assumptions[at].low.bits()
    expect range.high.bits() == assumptions[at].high.bits()
  }
}

test "contents that are cut short or added to are damaged, even with the right checksum" {
  limits = each(Limits {}, Limits { floor: 0.0 }, Limits { floor: 0.0, ceiling: 1.0 })
  bytes = unsealed(limits)
  expect decode(sealed(bytes)) == Contents { ..some_contents(), limits }
  expect decode(sealed(bytes[..each(header_size..bytes.size)])) fails :damaged
  expect decode(sealed(bytes + [0])) fails :damaged
}

test "limits read back" (limits: Limits) {
  expect bits_of(decode(sealed(unsealed(limits))).limits) == bits_of(limits)
}

fn bits_of(limits: Limits) -> (u64?, u64?) {
  (limits.floor.map(floor => floor.bits()), limits.ceiling.map(ceiling => ceiling.bits()))
}

test "version 1 with a limit is damaged, and so is version 2 with none" {
  var limited = unsealed(Limits { floor: 0.0 }), plain = unsealed()
  swap(edit limited[signature.size], edit plain[signature.size])
  expect decode(sealed(each(limited, plain, plain + [0, 0]))) fails :damaged
}

test "a limit that starts with neither 0 nor 1 is damaged" {
  var bytes = unsealed(Limits { floor: 0.0 })
  bytes[bytes.size - each(1, 10)] = each(2, 255)
  expect decode(sealed(bytes)) fails :damaged
}

test "a text that isn't UTF-8 is damaged" {
  var bytes = unsealed()
  bytes[bytes.find(each('v', 'x')) else panic("the label and the name are there")] = 0xff
  expect decode(sealed(bytes)) fails :damaged
}

fn read_one_strip(size: u64, width: u8, lowest: Int) -> Bool {
  var bytes = List<u8>()
  leb128.put(edit bytes, size)
  bytes.push(width)
  leb128.put_zigzag(edit bytes, lowest)
  bytes.grow_by(100, 0)
  var input = cursor.new(bytes)
  _ = read_strip(edit input) catch _ { return false }
  true
}

test "a strip's fields have limits" {
  expect read_one_strip(1, 55, each(-(1 << 53), 1 << 53))
  expect not read_one_strip(1, each(56, 255), 0)
  expect not read_one_strip(1, 1, each(-(1 << 53) - 1, (1 << 53) + 1, Int.min_value()))
  expect not read_one_strip(each(15, 1 << 56, u64.max_value()), 55, 0)
}

test "a count that's larger than the bytes is damaged" {
  var bytes = unsealed()[..header_size + 12].list()
  leb128.put(edit bytes, 1 << 56)
  expect decode(sealed(bytes)) fails :damaged
}
