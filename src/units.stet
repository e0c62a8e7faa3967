// Weights, lengths and names. People write tonnes and metres with up to three decimals, and the
// program counts whole kilograms and millimetres, so reading a number never rounds it. The ranges
// are far beyond any inland vessel, and keep the arithmetic from overflowing.

pub type Kilograms = Int where 0 <= it <= 100_000_000
pub type Millimetres = Int where 0 <= it <= 1_000_000

// What a gauge shows, in millimetres above its zero.
pub type Reading = Int where -1_000_000 <= it <= 1_000_000

pub type Name = Text where is_name(it)

fn is_name(text: Str) -> Bool {
  1 <= text.size <= 64 and text.bytes.all(c => c is 'a'..='z' | '0'..='9' | '-')
}

type Thousandths = Decimal(3)

fn parse_thousandths(word: Str) -> Int? { Thousandths.read(word)?.units }

pub fn parse_tonnes(word: Str) -> Kilograms? { Kilograms.of(try parse_thousandths(word)) }

pub fn parse_metres(word: Str) -> Millimetres? { Millimetres.of(try parse_thousandths(word)) }

pub fn parse_reading(word: Str) -> Reading? { Reading.of(try parse_thousandths(word)) }

pub fn tonnes(kilograms: Int) -> Text {
  "{Thousandths.units(kilograms).text().without_trailing_zeros()} t"
}

// Shows centimetres, and the millimetres too if there are any.
pub fn metres(millimetres: Int) -> Text {
  "{Thousandths.units(millimetres).text().trim_suffix("0")} m"
}
