// The record of rejected codes, which a box keeps between runs.
//
// It's a version byte, then each code padded to 8 bytes, and then a big-endian CRC-32 of those.
// Without the checksum, a torn or damaged record could pass for one that lacks a rejected code.

must not panic

import crc
import ./commands { Code, max_code_size }

const version: u8 = 1
const checksum_size = 4

pub fn encode(codes: [Code]) -> List<u8> {
  claim is_record_of(result, codes)

  var record: List<u8> = [version]
  for code in codes { record.extend(code.padded()) }
  record.put_be32(crc.crc32(0, record))
  record
}

// Returns none for bytes that `encode` never returns.
pub fn decode(record: [u8]) -> List<Code>? {
  claim if result is some(codes) { is_record_of(record, codes) }
  claim every codes: List<Code> {
    if is_record_of(record, codes) { result == codes }
  }

  body = try record.slice(0, record.size - checksum_size)
  if body.first() != version or record.be32(body.size) != crc.crc32(0, body) { return none }
  if (body.size - 1) % max_code_size != 0 { return none }

  var found = List<Code>()
  for at in 0..(body.size - 1) / max_code_size {
    invariant found.size == at and every i in 0..at { entry(body, i) == found[i].padded() }
    invariant every codes: List<Code> {
      if is_body_of(body, codes) { found == codes[..at] }
    }

    found.push(try Code.from_padded(body[1 + at * max_code_size..][..max_code_size]))
  }

  found
}

pub proof fn reads_back(codes: [Code]) { claim decode(encode(codes)) == codes }

pub spec fn is_record_of(record: [u8], codes: [Code]) -> Bool {
  size = record.size - checksum_size
  size > 0
    and is_body_of(record[..size], codes)
    and record.be32(size) == crc.crc32_of(0, record[..size])
}

spec fn is_body_of(body: [u8], codes: [Code]) -> Bool {
  body.size == 1 + codes.size * max_code_size
    and body[0] == version
    and every i in 0..codes.size { entry(body, i) == codes[i].padded() }
}

spec fn entry(body: [u8], at: Int) -> [u8] {
  body[1 + at * max_code_size..1 + (at + 1) * max_code_size]
}
