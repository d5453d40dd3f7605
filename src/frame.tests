const link_test = `"NULL"0000L0#1234[]`

// The check value that catalogs give for CRC-16/ARC.
expect checksum("123456789") == 0xBB3D
expect wrap("123456789") == "\nBB3D0009123456789\r"

expect unwrap("\nBB3D0009123456789") == "123456789"
expect unwrap("\nbb3d0009123456789") == "123456789"
expect unwrap("noise\nBB3D0009123\nBB3D0009123456789") == "123456789"

expect unwrap(each("", "BB3D0009123456789", "\nBB3D000")) fails :no_frame
expect unwrap("\nBB3D{each("0008", "000A", "1009", "+009", " 009")}123456789") fails :bad_length
expect unwrap("\n{each("BB3E", "3DBB", "BB3G")}0009123456789") fails :bad_checksum

test "the longest body fits, and one more byte doesn't" {
  longest = "x".repeat(0xFFF)
  expect unwrap(wrap(longest).trim_suffix("\r")) == longest

  too_long = longest + "x"
  expect unwrap("\n{checksum(too_long).hex(4)}1000{too_long}") fails :bad_length
}

test "no flipped bit gets a different body through" {
  var chunk = copy wrap(link_test).trim_suffix("\r").bytes
  for at in 0..chunk.size {
    for bit in 0..8 {
      chunk[at] ^= u8(1 << bit)
      body = copy (unwrap(chunk) catch _ { link_test.bytes })
      expect body == link_test  // A hexadecimal digit may just have changed its case.
      chunk[at] ^= u8(1 << bit)
    }
  }
}
