// Names and amounts. Each one's range is part of its type, so it's checked once, as a request is
// read. Requests give weights in grams, and the code works in whole milligrams.

pub type Name = Text
  where is_name(it), "must be 1 to 40 letters, digits, dots, dashes or underscores"

fn is_name(text: Str) -> Bool {
  1 <= text.size <= 40
    and text.bytes.all(c => c is 'a'..='z' | 'A'..='Z' | '0'..='9' | '.' | '-' | '_')
}

pub type Quantity = Int where 1 <= it <= 10_000_000
pub type HandCount = Int where 0 <= it <= 10_000_000

pub type Grams = Decimal(3)
pub type Tenths = Decimal(1)

pub type PartGrams = Grams where 0.01 <= it <= 100_000
pub type Force = Grams where 10 <= it <= 100_000
pub type Celsius = Tenths where -40 <= it <= 80
pub type DriftRate = Int where -500 <= it <= 500  // in milligrams per °C

// A tick is a tenth of a second, so `.units` counts ticks.
pub type Seconds = Tenths where 0 <= it <= 3600

// How far one part's weight may be from its nominal weight, in percent.
pub type Tolerance = Tenths where 0 <= it <= 50
