// Telephone numbers, and the blocks that they belong to. Each has just one spelling, so the same
// number can't get two histories.

fn is_digits(text: Str) -> Bool {
  not text.starts_with("0") and text.bytes.all(byte => byte.is_digit())
}

// A block is named by the digits that its numbers share, which are all but their last three.
pub type Block = Text
  where 4 <= it.size <= 12 and is_digits(it), "must be 4 to 12 digits, and not begin with 0"

// A whole number as in E.164, without its plus sign.
pub type Number = Text
  where 7 <= it.size <= 15 and is_digits(it), "must be 7 to 15 digits, and not begin with 0"

pub const block_size = 1000

// A number's place in its block, which is its last three digits.
pub type Line = Int where 0 <= it < block_size

pub fn split(number: Number) -> (Block, Line) {
  claim join(result.0, result.1) == number

  at = number.size - 3
  (number[..at], number[at..].to_int() else panic("a Number has only digits"))
}

pub fn join(block: Block, line: Line) -> Number { "{block}{line.zero_pad(3)}" }

pub proof fn split_undoes_join(block: Block, line: Line) {
  claim split(join(block, line)) == (block, line)
}

test "a number splits into the block and the line that it was joined from" {
  block: Block = each("1000", "1212555", "999999999999")
  for line in 0..block_size { expect split(join(block, line)) == (block, line) }
}
