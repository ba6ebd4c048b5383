// The names of clients and topics. Other clients see them as one word of a line.

const max_name_size = 128

pub type Name = Text where is_name(it)
pub type Topic = Name

fn is_name(text: Str) -> Bool {
  1 <= text.size <= max_name_size
    and text.bytes.all(byte => byte.is_letter() or byte.is_digit() or byte is '_' | '-' | '.' | '/')
}

expect is_name("cell-2/engine.rpm_1") and is_name("a".repeat(128))
expect not is_name(each("", "two words", "a=b", "a\r", "é", "a".repeat(129)))
