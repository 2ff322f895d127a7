// Matches a panel's ID bytes against a mask and a value.

// Returns whether `id` agrees with `value` in every bit that's set in `mask`. A mask of all zeros
// matches any ID of any length. Any other mask only matches if all three are equally long.
pub fn matches(id: [u8], mask: [u8], value: [u8]) -> Bool {
  if is_wildcard(mask) { return true }
  if not fits(id.size, mask, value) { return false }
  for i, bits in mask {
    if ((id[i] ^ value[i]) & bits) != 0 { return false }
  }

  true
}

// Returns whether some ID of this many bytes would match.
pub fn fits(id_size: Int, mask: [u8], value: [u8]) -> Bool {
  is_wildcard(mask) or (mask.size == id_size and value.size == id_size)
}

fn is_wildcard(mask: [u8]) -> Bool { mask.all(bits => bits == 0) }
