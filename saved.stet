// Writes and reads the bytes of a saved forecast, which FORMAT.md describes.
//
// Users keep these bytes, so version 1 has to stay as it is. That includes the order of positions,
// and how a strip is packed. Whether the contents make a forecast is for `Forecast.load` to say.

import crc
import cursor { Cursor }
import leb128
import ./packed { Number, Strip, Width }
import ./sparsegrid { Assumption, LoadError }

// No text starts with this, and a copy that changes line endings spoils it.
const signature: [u8; 8] = [0x89, 'S', 'G', 'F', '\r', '\n', 0x1a, '\n']
const version: u32 = 1
const header_size = 12
const checksum_size = 8

pub data Contents {
  label: Text,
  depth: Size,
  step: F64,
  assumptions: List<Assumption>,
  strips: List<Strip>,
}

pub fn encode(contents: Contents) -> List<u8> {
  var out = signature.list()
  out.put_le32(version)
  put_contents(edit out, contents)
  out.put_le64(crc.crc64(0, out))
  out
}

pub fn decode(bytes: [u8]) -> Contents fails LoadError {
  claim never panics

  if not bytes.starts_with(signature) { fail :not_a_forecast }

  // A later version could have another kind of checksum, so this comes first.
  found = bytes.le32(signature.size) else fail :damaged
  if found != version { fail :unknown_version(found) }

  end = bytes.size - checksum_size
  if end < header_size or bytes.le64(end) != crc.crc64(0, bytes[..end]) { fail :damaged }

  // The contents say where they end, so a cut or an addition is found even if the checksum fits.
  var input = cursor.new(bytes[header_size..end])
  contents = read_contents(edit input) catch _ { fail :damaged }
  if not input.is_at_end() { fail :damaged }
  contents
}

// A field has a value that the format doesn't allow.
data BadField {}

fn put_contents(edit out: List<u8>, contents: Contents) {
  put_text(edit out, contents.label)
  leb128.put(edit out, u64(contents.depth))
  put_float(edit out, contents.step)
  put_assumptions(edit out, contents.assumptions)
  put_strips(edit out, contents.strips)
}

fn read_contents(edit input: Cursor) -> Contents {
  label = read_text(edit input)
  depth = input.varint_size()
  step = read_float(edit input)
  assumptions = read_assumptions(edit input)
  Contents { label, depth, step, assumptions, strips: read_strips(edit input) }
}

fn put_assumptions(edit out: List<u8>, assumptions: [Assumption]) {
  leb128.put(edit out, u64(assumptions.size))
  for assumption in assumptions { put_assumption(edit out, assumption) }
}

// A count can't be trusted, so no room is reserved for it.
fn read_assumptions(edit input: Cursor) -> List<Assumption> {
  count = input.varint_size()
  var found = List<Assumption>()
  for _ in 0..count { found.push(read_assumption(edit input)) }
  found
}

fn put_assumption(edit out: List<u8>, assumption: Assumption) {
  put_text(edit out, assumption.name)
  put_float(edit out, assumption.low)
  put_float(edit out, assumption.high)
}

fn read_assumption(edit input: Cursor) -> Assumption {
  name = read_text(edit input)
  low = read_float(edit input)
  Assumption { name, low, high: read_float(edit input) }
}

fn put_strips(edit out: List<u8>, strips: [Strip]) {
  leb128.put(edit out, u64(strips.size))
  for strip in strips { put_strip(edit out, strip) }
}

fn read_strips(edit input: Cursor) -> List<Strip> {
  count = input.varint_size()
  var found = List<Strip>()
  for _ in 0..count { found.push(read_strip(edit input)) }
  found
}

fn put_strip(edit out: List<u8>, strip: Strip) {
  leb128.put(edit out, u64(strip.size))
  out.push(u8(strip.width))
  leb128.put_zigzag(edit out, strip.lowest)
  out.extend(strip.bytes)
}

fn read_strip(edit input: Cursor) -> Strip {
  size = input.varint_size()
  width = Width.of(input.u8()) else fail BadField {}
  lowest = Number.of(input.zigzag_varint()) else fail BadField {}
  Strip { size, width, lowest, bytes: input.bytes((size * width + 7) / 8) }
}

fn put_text(edit out: List<u8>, text: Str) { cursor.put_length_prefixed(edit out, text.bytes) }

fn read_text(edit input: Cursor) -> Text {
  copy (input.length_prefixed().utf8() else fail BadField {})
}

fn put_float(edit out: List<u8>, value: F64) { out.put_le64(value.bits()) }

fn read_float(edit input: Cursor) -> F64 { F64.from_bits(input.le64()) }
