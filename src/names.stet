// Tells a finished batch from the hub's temporary and rotated files, by its name alone.

// The largest Int is left out, so that there's always a number after a batch's.
pub type Number = Int where 0 <= it < Int.max_value()

// A batch's final name is the prefix, its number in decimal, and the suffix.
pub data Naming { prefix: Text, suffix: Text }

pub fn Naming.number_of(self, name: Str) -> Number? {
  // A name with anything more in it, as a temporary or a rotated file has, isn't a batch's.
  claim if result is not none {
    name.size > @prefix.size + @suffix.size
      and name.starts_with(@prefix)
      and name.ends_with(@suffix)
      and every at in @prefix.size..name.size - @suffix.size { name[at] is '0'..='9' }
  }

  digits = try (try name.strip_prefix(@prefix)).strip_suffix(@suffix)
  Number.of(try digits.parse_digits(10))
}
