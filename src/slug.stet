// Text that can stand in a path with no escaping. That's the name of a salesperson, a product or a
// territory, or the id of a pay run.
pub type Slug = Text
  where is_slug(it), "must be 1 to 64 letters, digits, dots, dashes or underscores"

fn is_slug(text: Str) -> Bool {
  1 <= text.size <= 64
    and not text.starts_with(".")
    and text.bytes.all(byte => byte.is_letter() or byte.is_digit() or byte is '.' | '-' | '_')
}
