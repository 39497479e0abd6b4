// The names and free text that people give to things.
import error

pub const word_bytes = ascii_set_where(c => c is 'a'..='z' | 'A'..='Z' | '0'..='9' | '_')

fn is_name(text: Str) -> Bool {
  1 <= text.size <= 64 and text[0].is_letter() and text.bytes.all(byte => word_bytes.has(byte))
}

// A name can stand in a formula or a URL as it is. Case matters, as it does between mm and Mm.
pub type Name = Text where is_name(it), "must be a letter and up to 63 more letters, digits or _"

pub type Description = Text where it.char_count() <= 1_000, "can have at most 1,000 characters"

pub fn taken() -> error.Error { error.conflict("That name is taken.", code: "taken") }

expect is_name("mach_2") and is_name("T")
expect not is_name("") and not is_name("2x") and not is_name("a b") and not is_name("é")
