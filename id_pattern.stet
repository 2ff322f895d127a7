// Matches a panel's ID bytes against a mask and a value.

// Returns whether `id` agrees with `value` in every bit that's set in `mask`. A mask of all zeros
// matches any ID of any length. Any other mask only matches if all three are equally long.
pub fn matches(id: [u8], mask: [u8], value: [u8]) -> Bool {
  claim if every bits in mask { bits == 0 } { result }
  claim if any bits in mask { bits != 0 } {
    result
      == (id.size == mask.size
        and value.size == mask.size
        and every i in 0..mask.size { (id[i] & mask[i]) == (value[i] & mask[i]) })
  }

  // A panel is never taken for a revision that differs from it in a bit that matters.
  claim if result {
    every i in 0..mask.size {
      every bit in 0..8 {
        if (mask[i] >> bit) % 2 == 1 {
          i < id.size and i < value.size and (id[i] >> bit) % 2 == (value[i] >> bit) % 2
        }
      }
    }
  }

  if is_wildcard(mask) { return true }
  if not fits(id.size, mask, value) { return false }
  for i, bits in mask {
    if ((id[i] ^ value[i]) & bits) != 0 { return false }
  }

  true
}

// Returns whether some ID of this many bytes would match.
pub fn fits(id_size: Int, mask: [u8], value: [u8]) -> Bool {
  is_wildcard(mask) or (mask.size == id_size and value.size == id_size)
}

fn is_wildcard(mask: [u8]) -> Bool { mask.all(bits => bits == 0) }
