// The usual readback, which looks the panel's ID up in a list of variants.

part of panel_init

// A variant is for the panels whose ID agrees with `value` in every bit that's set in `mask`. A
// mask of all zeros matches every panel.
pub data Variant { name: Text, mask: List<u8>, value: List<u8>, steps: List<Step> }

// A variant whose mask or value isn't as long as the ID that it's for.
pub data BadVariant { name: Text, id_size: Int }

pub fn Variant.matches(self, id: [u8]) -> Bool {
  claim result == id_pattern.matches(id, @mask, @value)

  id_pattern.matches(id, @mask, @value)
}

// Returns the position of the first variant that matches.
pub fn first_match(variants: [Variant], id: [u8]) -> Size? {
  claim (result is none) == every variant in variants { not variant.matches(id) }
  claim if result is some(first) {
    first < variants.size
      and variants[first].matches(id)
      and every earlier in 0..first { not variants[earlier].matches(id) }
  }

  variants.find_where(variant => variant.matches(id))
}

// Returns a step that reads the registers, joins their bytes in order, and runs the first variant
// that matches. It refuses a variant that could never match, since that variant's panels would
// otherwise get a later one's setup.
pub fn by_id(registers: [Register], take variants: List<Variant>) -> Step fails BadVariant {
  id_size = registers.sum(register => register.size)
  for variant in variants {
    if not id_pattern.fits(id_size, variant.mask, variant.value) {
      fail BadVariant { name: variant.name, id_size }
    }
  }

  readback(registers, id => choose_variant(variants, id))
}

fn choose_variant(variants: [Variant], id: [u8]) -> Branch? {
  claim match first_match(variants, id) {
    some(first) => result is some(branch)
      and branch.name == variants[first].name
      and identical(branch.steps, variants[first].steps)
    none => result is none
  }

  variant = variants[try first_match(variants, id)]
  Branch { name: variant.name, steps: variant.steps }
}
