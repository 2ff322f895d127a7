// The usual readback, which looks the panel's ID up in a list of variants.

part of panel_init

// A variant is for the panels whose ID agrees with `value` in every bit that's set in `mask`. A
// mask of all zeros matches every panel.
pub data Variant { name: Text, mask: List<u8>, value: List<u8>, steps: List<Step> }

// A variant whose mask or value isn't as long as the ID that it's for.
pub data BadVariant { name: Text, id_size: Int }

pub fn Variant.matches(self, id: [u8]) -> Bool {
  claim result == id_pattern.matches(id, @mask, @value)

  id_pattern.matches(id, @mask, @value)
}

// Returns the position of the first variant that matches.
pub fn first_match(variants: [Variant], id: [u8]) -> Size? {
  claim (result is none) == every variant in variants { not variant.matches(id) }
  claim if result is some(first) {
    first < variants.size
      and variants[first].matches(id)
      and every earlier in 0..first { not variants[earlier].matches(id) }
  }

  variants.find_where(variant => variant.matches(id))
}

// Returns a step that reads the registers, joins their bytes in order, and runs the first variant
// that matches. It refuses a variant that could never match, since that variant's panels would
// otherwise get a later one's setup.
pub fn by_id(registers: [Register], take variants: List<Variant>) -> Step fails BadVariant {
  spec size = registers.sum(register => register.size)

  claim fails == any variant in variants { could_never_match(variant, size) }
  claim if fails bad {
    bad.id_size == size and any variant in variants {
      variant.name == bad.name and could_never_match(variant, size)
    }
  }

  claim if succeeds { result is :readback(made) and made.registers == registers }

  id_size = registers.sum(register => register.size)
  for variant in variants {
    if not id_pattern.fits(id_size, variant.mask, variant.value) {
      fail BadVariant { name: variant.name, id_size }
    }
  }

  // A claim can't call the function that a step holds, so that function has to carry its own.
  readback(registers, id => {
    claim succeeds and is_first_listed(result, variants, id)

    choose_variant(variants, id)
  })
}

fn choose_variant(variants: [Variant], id: [u8]) -> Branch? {
  claim is_first_listed(result, variants, id)

  variant = variants[try first_match(variants, id)]
  Branch { name: variant.name, steps: variant.steps }
}

// Whether `choice` is the whole of the first variant that matches, or none if there's no such one.
spec fn is_first_listed(choice: Branch?, variants: [Variant], id: [u8]) -> Bool {
  match first_match(variants, id) {
    some(first) => choice is some(branch)
      and branch.name == variants[first].name
      and identical(branch.steps, variants[first].steps)
    none => choice is none
  }
}

spec fn could_never_match(variant: Variant, id_size: Int) -> Bool {
  variant.mask.any(bits => bits != 0)
    and (variant.mask.size != id_size or variant.value.size != id_size)
}
