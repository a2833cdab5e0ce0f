// Writes and reads the bytes of a saved forecast, which FORMAT.md describes.
//
// Users keep these bytes, so each version has to stay as it is. That includes the order of
// positions, and how a strip is packed. Whether the contents make a forecast is for `Forecast.load`
// to say.

part proofs/format

import crc
import cursor { Cursor }
import leb128
import ./packed { Number, Strip, Width }
import ./sparsegrid { Assumption, Limits, LoadError }

// No text starts with this, and a copy that changes line endings spoils it.
const signature: [u8; 8] = [0x89, 'S', 'G', 'F', '\r', '\n', 0x1a, '\n']
const plain_version: u32 = 1
const limited_version: u32 = 2
const header_size = 12
const checksum_size = 8

pub data Contents {
  label: Text,
  depth: Size,
  step: F64,
  assumptions: List<Assumption>,
  strips: List<Strip>,
  limits: Limits,
}

// A forecast without limits keeps the bytes that it has always had.
fn version_for(limits: Limits) -> u32 {
  if limits.floor is none and limits.ceiling is none { plain_version } else { limited_version }
}

pub fn encode(contents: Contents) -> List<u8> {
  claim is_encoding(result, contents)

  var out = signature.list()
  out.put_le32(version_for(contents.limits))
  put_contents(edit out, contents)
  out.put_le64(crc.crc64(0, out))
  out
}

pub fn decode(bytes: [u8]) -> Contents fails LoadError {
  claim every contents: Contents {
    if is_encoding(bytes, contents) { succeeds and identical(result, contents) }
  }

  claim if succeeds { is_sealed(bytes) }
  claim never panics

  if not bytes.starts_with(signature) { fail :not_a_forecast }

  // A later version could have another kind of checksum, so this comes first.
  version = bytes.le32(signature.size) else fail :damaged
  if version != plain_version and version != limited_version { fail :unknown_version(version) }

  end = bytes.size - checksum_size
  if end < header_size or bytes.le64(end) != crc.crc64(0, bytes[..end]) { fail :damaged }

  // The contents say where they end, so a cut or an addition is found even if the checksum fits.
  var input = cursor.new(bytes[header_size..end])
  contents = read_contents(edit input, version) catch _ { fail :damaged }
  if not input.is_at_end() or version != version_for(contents.limits) { fail :damaged }
  contents
}

// A field has a value that the format doesn't allow.
data BadField {}

fn put_contents(edit out: List<u8>, contents: Contents) {
  claim out == old out + contents_bytes(contents)

  put_text(edit out, contents.label)
  leb128.put(edit out, u64(contents.depth))
  put_float(edit out, contents.step)
  put_assumptions(edit out, contents.assumptions)
  put_strips(edit out, contents.strips)
  if version_for(contents.limits) == limited_version { put_limits(edit out, contents.limits) }
}

fn read_contents(edit input: Cursor, version: u32) -> Contents {
  claim every contents: Contents {
    if (old input.rest).starts_with(contents_bytes(contents))
        and version == version_for(contents.limits) {
      succeeds
        and identical(result, contents)
        and old input.rest == contents_bytes(contents) + input.rest
    }
  }

  label = read_text(edit input)
  depth = input.varint_size()
  step = read_float(edit input)
  assumptions = read_assumptions(edit input)
  strips = read_strips(edit input)
  limits = if version == limited_version { read_limits(edit input) } else { Limits {} }
  Contents { label, depth, step, assumptions, strips, limits }
}

fn put_assumptions(edit out: List<u8>, assumptions: [Assumption]) {
  claim out == old out + assumptions_bytes(assumptions)

  leb128.put(edit out, u64(assumptions.size))
  for at, assumption in assumptions {
    invariant out
      == old out + leb128.encoding(assumptions.size) + assumptions[..at].flat_map(assumption_bytes)

    put_assumption(edit out, assumption)
  }
}

// A count can't be trusted, so no room is reserved for it.
fn read_assumptions(edit input: Cursor) -> List<Assumption> {
  claim every assumptions: List<Assumption> {
    if (old input.rest).starts_with(assumptions_bytes(assumptions)) {
      succeeds
        and identical(result, assumptions)
        and old input.rest == assumptions_bytes(assumptions) + input.rest
    }
  }

  count = input.varint_size()
  var found = List<Assumption>()
  for at in 0..count {
    invariant every assumptions: List<Assumption> {
      if (old input.rest).starts_with(assumptions_bytes(assumptions)) {
        count == assumptions.size
          and identical(found, assumptions[..at])
          and old input.rest
            == leb128.encoding(count) + assumptions[..at].flat_map(assumption_bytes) + input.rest
      }
    }

    found.push(read_assumption(edit input))
  }

  found
}

fn put_assumption(edit out: List<u8>, assumption: Assumption) {
  claim out == old out + assumption_bytes(assumption)

  put_text(edit out, assumption.name)
  put_float(edit out, assumption.low)
  put_float(edit out, assumption.high)
}

fn read_assumption(edit input: Cursor) -> Assumption {
  claim every assumption: Assumption {
    if (old input.rest).starts_with(assumption_bytes(assumption)) {
      succeeds
        and identical(result, assumption)
        and old input.rest == assumption_bytes(assumption) + input.rest
    }
  }

  name = read_text(edit input)
  low = read_float(edit input)
  Assumption { name, low, high: read_float(edit input) }
}

fn put_strips(edit out: List<u8>, strips: [Strip]) {
  claim out == old out + strips_bytes(strips)

  leb128.put(edit out, u64(strips.size))
  for at, strip in strips {
    invariant out == old out + leb128.encoding(strips.size) + strips[..at].flat_map(strip_bytes)

    put_strip(edit out, strip)
  }
}

fn read_strips(edit input: Cursor) -> List<Strip> {
  claim every strips: List<Strip> {
    if (old input.rest).starts_with(strips_bytes(strips)) {
      succeeds and identical(result, strips) and old input.rest == strips_bytes(strips) + input.rest
    }
  }

  count = input.varint_size()
  var found = List<Strip>()
  for at in 0..count {
    invariant every strips: List<Strip> {
      if (old input.rest).starts_with(strips_bytes(strips)) {
        count == strips.size
          and identical(found, strips[..at])
          and old input.rest
            == leb128.encoding(count) + strips[..at].flat_map(strip_bytes) + input.rest
      }
    }

    found.push(read_strip(edit input))
  }

  found
}

fn put_strip(edit out: List<u8>, strip: Strip) {
  claim out == old out + strip_bytes(strip)

  leb128.put(edit out, u64(strip.size))
  out.push(u8(strip.width))
  leb128.put_zigzag(edit out, strip.lowest)
  out.extend(strip.bytes)
}

fn read_strip(edit input: Cursor) -> Strip {
  claim every strip: Strip {
    if (old input.rest).starts_with(strip_bytes(strip)) {
      succeeds and identical(result, strip) and old input.rest == strip_bytes(strip) + input.rest
    }
  }

  size = input.varint_size()
  width = Width.of(input.u8()) else fail BadField {}
  lowest = Number.of(input.zigzag_varint()) else fail BadField {}
  Strip { size, width, lowest, bytes: input.bytes((size * width + 7) / 8) }
}

fn put_limits(edit out: List<u8>, limits: Limits) {
  claim out == old out + limits_bytes(limits)

  put_limit(edit out, limits.floor)
  put_limit(edit out, limits.ceiling)
}

fn read_limits(edit input: Cursor) -> Limits {
  claim every limits: Limits {
    if (old input.rest).starts_with(limits_bytes(limits)) {
      succeeds and identical(result, limits) and old input.rest == limits_bytes(limits) + input.rest
    }
  }

  floor = read_limit(edit input)
  Limits { floor, ceiling: read_limit(edit input) }
}

fn put_limit(edit out: List<u8>, limit: F64?) {
  claim out == old out + limit_bytes(limit)

  out.push(if limit is none { 0 } else { 1 })
  if limit is some(value) { put_float(edit out, value) }
}

fn read_limit(edit input: Cursor) -> F64? {
  claim every limit: F64? {
    if (old input.rest).starts_with(limit_bytes(limit)) {
      succeeds and identical(result, limit) and old input.rest == limit_bytes(limit) + input.rest
    }
  }

  match input.u8() {
    0 => none
    1 => read_float(edit input)
    else => fail BadField {}
  }
}

fn put_text(edit out: List<u8>, text: Str) {
  claim out == old out + text_bytes(text)

  cursor.put_length_prefixed(edit out, text.bytes)
}

fn read_text(edit input: Cursor) -> Text {
  claim every text: Text {
    if (old input.rest).starts_with(text_bytes(text)) {
      succeeds and identical(result, text) and old input.rest == text_bytes(text) + input.rest
    }
  }

  copy (input.length_prefixed().utf8() else fail BadField {})
}

fn put_float(edit out: List<u8>, value: F64) {
  claim out == old out + float_bytes(value)

  out.put_le64(value.bits())
}

fn read_float(edit input: Cursor) -> F64 {
  claim every value: F64 {
    if (old input.rest).starts_with(float_bytes(value)) {
      succeeds and identical(result, value) and old input.rest == float_bytes(value) + input.rest
    }
  }

  F64.from_bits(input.le64())
}
