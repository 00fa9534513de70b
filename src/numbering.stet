// Telephone numbers, and the blocks that they belong to. Each has just one spelling, so the same
// number can't get two histories.

fn is_digits(text: Str) -> Bool {
  not text.starts_with("0") and text.bytes.all(byte => byte.is_digit())
}

// A block is named by the digits that its numbers share, which are all but their last three.
pub type Block = Text
  where 4 <= it.size <= 12 and is_digits(it), "must be 4 to 12 digits, and not begin with 0"
