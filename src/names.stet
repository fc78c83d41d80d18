// Tells a finished batch from the hub's temporary and other files, by its name alone.

// The largest Int is left out, so that there's always a number after a batch's.
pub type Number = Int where 0 <= it < Int.max_value()

// A batch's final name is the prefix, its number in decimal, and the suffix. If there's a
// `rotated` ending, its final name followed by that is the batch's too.
pub data Naming { prefix: Text, suffix: Text, rotated: Text? = none }

pub fn Naming.number_of(self, name: Str) -> Number? {
  // A final name keeps its meaning, whatever the ending is.
  claim if @rotated is none or @final_number_of(name) is not none {
    result == @final_number_of(name)
  }

  // Any other name is a batch's just when it's that batch's final name and the ending.
  claim if @rotated is some(ending) and @final_number_of(name) is none {
    if name.strip_suffix(ending) is some(stem) {
      result == @final_number_of(stem)
    } else {
      result is none
    }
  }

  @final_number_of(name) else @final_number_of(try name.strip_suffix(try @rotated))
}

pub fn Naming.is_final(self, name: Str) -> Bool { @final_number_of(name) is not none }

// The name that a final one is rotated to, unless that would be a final name itself.
pub fn Naming.rotation_of(self, name: Str) -> Text? {
  claim if result is some(rotated) { @number_of(rotated) == @number_of(name) }

  rotated = name + (try @rotated)
  if @is_final(name) and not @is_final(rotated) { rotated } else { none }
}

pub fn Naming.final_number_of(self, name: Str) -> Number? {
  // A name with anything more in it, as a temporary or a rotated file has, isn't a final name.
  claim if result is not none {
    name.size > @prefix.size + @suffix.size
      and name.starts_with(@prefix)
      and name.ends_with(@suffix)
      and every at in @prefix.size..name.size - @suffix.size { name[at] is '0'..='9' }
  }

  digits = try (try name.strip_prefix(@prefix)).strip_suffix(@suffix)
  Number.of(try digits.parse_digits(10))
}
