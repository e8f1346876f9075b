import ./fraction { Fraction }

pub fn number(text: Str) -> Fraction { Fraction.read(text) else panic("{text} is a number") }
