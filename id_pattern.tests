test matches {
  [0x38, 0x21], [0xff, 0xff], [0x38, 0x21] => true
  [0x38, 0x21], [0xff, 0xff], [0x38, 0x20] => false
  [0x38, 0x21], [0xff, 0xff], [0xb8, 0x21] => false
  [0x38, 0x21], [0xff, 0xff], [0x21, 0x38] => false

  // Bits outside the mask are ignored, in the ID and in the value.
  [0x38, 0x21], [0xff, 0xf0], [0x38, 0x20] => true
  [0x38, 0x21], [0x00, 0xf0], [0x77, 0x2e] => true

  // A prefix isn't a match.
  [0x38, 0x21], [0xff], [0x38]             => false
  [0x38], [0xff, 0x00], [0x38, 0x00]       => false
  [0x38, 0x21], [0xff, 0x00], [0x38]       => false
  [], [0xff], [0x00]                       => false
}

test "a mask of all zeros matches everything" (id: List<u8>, value: List<u8>, size: u8) {
  mask = List.filled(size, u8(0))
  expect matches(id, mask, value) and fits(id.size, mask, value)
}

test "flipping one bit of a matching ID matters just when it's in the mask" (
  bytes: List<(u8, u8)>,
) {
  id = bytes.map(((byte, _)) => byte)
  mask = bytes.map(((_, bits)) => bits)
  expect matches(id, mask, id)
  for i in 0..id.size {
    for bit in 0..8 {
      var other = copy id
      other[i] ^= u8(1) << bit
      expect matches(other, mask, id) == ((mask[i] >> bit) % 2 == 0)
    }
  }
}
