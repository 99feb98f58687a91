// The forms and ranges that the spec gives its values.

// A machine's id, a slot's name or a seal.
pub type Id = Text
  where 1 <= it.size <= 32
    and it.bytes.all(byte => byte.is_letter() or byte.is_digit() or byte == '-')

pub const item_wrap = 1_000_000
pub const cash_wrap = 100_000_000

pub type ItemMeter = Int where 0 <= it < item_wrap
pub type CashMeter = Int where 0 <= it < cash_wrap
pub type Capacity = Int where 1 <= it <= 1000
pub type Items = Int where 0 <= it <= 1000
pub type Seq = Int where 1 <= it <= 1_000_000
pub type Tolerance = Int where 0 <= it <= 10_000
pub type Amount = Int where 0 <= it <= 100_000_000
pub type Note = Text where 1 <= it.char_count() <= 500

pub const max_slots = 100

// Reads a number that's a name, as in a path or a key. It has one spelling, so "01" and "+1" are
// none.
pub fn number_named(name: Str) -> Int? {
  number = try name.to_int()
  if "{number}" == name { number } else { none }
}
