// The bytes of each part of the format. Each writer appends its part's, and each reader gives the
// same value back if those come next.

part of format

pub spec fn is_encoding(bytes: [u8], contents: Contents) -> Bool {
  is_sealed(bytes)
    and bytes.load_le32(signature.size) == version_for(contents.limits)
    and bytes[header_size..bytes.size - checksum_size] == contents_bytes(contents)
}

// Whether the bytes have a known version's header, and end with the checksum of the rest.
pub spec fn is_sealed(bytes: [u8]) -> Bool {
  end = bytes.size - checksum_size
  end >= header_size
    and bytes.starts_with(signature)
    and plain_version <= bytes.load_le32(signature.size) <= limited_version
    and bytes.load_le64(end) == crc.crc64_of(0, bytes[..end])
}

spec fn contents_bytes(contents: Contents) -> List<u8> {
  text_bytes(contents.label)
    + leb128.encoding(contents.depth)
    + float_bytes(contents.step)
    + assumptions_bytes(contents.assumptions)
    + strips_bytes(contents.strips)
    + if version_for(contents.limits) == limited_version {
      limits_bytes(contents.limits)
    } else {
      []
    }
}

spec fn assumptions_bytes(assumptions: [Assumption]) -> List<u8> {
  leb128.encoding(assumptions.size) + assumptions.flat_map(assumption_bytes)
}

spec fn assumption_bytes(assumption: Assumption) -> List<u8> {
  text_bytes(assumption.name) + float_bytes(assumption.low) + float_bytes(assumption.high)
}

spec fn strips_bytes(strips: [Strip]) -> List<u8> {
  leb128.encoding(strips.size) + strips.flat_map(strip_bytes)
}

spec fn strip_bytes(strip: Strip) -> List<u8> {
  leb128.encoding(strip.size)
    + [u8(strip.width)]
    + leb128.encoding(Int(leb128.zigzag(strip.lowest)))
    + strip.bytes
}

spec fn limits_bytes(limits: Limits) -> List<u8> {
  limit_bytes(limits.floor) + limit_bytes(limits.ceiling)
}

spec fn limit_bytes(limit: F64?) -> List<u8> {
  if limit is some(value) { [u8(1)] + float_bytes(value) } else { [0] }
}

spec fn text_bytes(text: Str) -> List<u8> { leb128.encoding(text.size) + text.bytes }

spec fn float_bytes(value: F64) -> List<u8> { value.bits().le_bytes().list() }
