// Choices that mustn't be left to rounding, since that changes with the caller's units.

// Amounts that differ by less than this fraction are tied.
const slack = 1e-9

pub fn is_tied_with(best: F64, amount: F64) -> Bool {
  amount == best or (amount - best).abs() < slack * best.abs()
}

// Returns the position of the first amount that's tied with `best`, which is one of them.
pub fn first_tied_with(best: F64, amounts: [F64]) -> Int {
  amounts.find_where(amount => is_tied_with(best, amount))
    else panic("the best is one of the amounts, and is finite")
}
