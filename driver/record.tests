fn two_codes() -> List<Code> {
  ["1234", "00987654"].filter_map(digits => Code.parse(digits))
}

fn with_checksum(body: [u8]) -> List<u8> { concat([body, crc.crc32(0, body).be_bytes()]) }

// Boxes have these bytes saved, so a later version has to read them too.
test "a record, byte for byte" {
  record = concat([[u8(1)], "1234", [u8(0); 4], "00987654", u32(0x347a242e).be_bytes()])
  expect encode(two_codes()) == record and decode(record) == two_codes()
  expect encode([]) == [1, 0xa5, 0x05, 0xdf, 0x1b]
}

test "a record that's cut short, added to or wrong in any bit is refused" {
  record = encode(two_codes())
  expect decode(concat([record, "\n"])) is none
  for at in 0..record.size {
    expect decode(record[..at]) is none
    for bit in 0..8 {
      var damaged = copy record
      damaged[at] ^= u8(1) << bit
      expect decode(damaged) is none
    }
  }
}

test "blank storage isn't a record" {
  expect decode(List.filled(each(4, 5, 13, 21), each(u8(0), u8(0xff)))) is none
}

test "a good checksum doesn't excuse another version or a bad code" {
  expect decode(with_checksum([2])) is none
  digits = each("1234", "123_____", "1234_5__", "12a4____", "________", "123456789")
  padded = digits.bytes.map(byte => if byte == '_' { 0 } else { byte })
  expect decode(with_checksum(concat([[version], padded]))) is none
}
