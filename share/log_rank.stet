// The log-rank test of whether one line serves people sooner than another.
//
// If the lines were alike, those who were served in each minute would be split between them as
// those in line were. The test adds up how far one line is ahead of that, and asks whether it's
// more than chance would give.
import big { Integer }
import ./tally { Tally }

// Whether the test favors `one`, with a chi-square over 3.84. It's exact, since floats can land
// just above a chi-square that's exactly that. With no variance there's no lead either.
pub fn favors(one: [Tally], other: [Tally]) -> Bool {
  Score { lead, variance } = score(one, other)
  chi_square_top = lead.top.mul(lead.top).mul(variance.bottom)
  chi_square_bottom = lead.bottom.mul(lead.bottom).mul(variance.top)
  lead.top.sign() > 0 and chi_square_top.mul_int(100).compare(chi_square_bottom.mul_int(384)) > 0
}

// `lead` is how many more `one` served than expected. Chi-square is its square over `variance`.
data Score { lead: Fraction, variance: Fraction }

// A minute adds nothing if nobody was served in it, or if either line is empty.
fn score(one: [Tally], other: [Tally]) -> Score {
  var lead = Fraction {}, variance = Fraction {}
  for minute in 0..min(one.size, other.size) {
    (ours, theirs) = (one[minute], other[minute])
    (in_line, served) = (ours.in_line + theirs.in_line, ours.served + theirs.served)
    if served == 0 { continue }

    observed = product([ours.served, in_line])
    expected = product([served, ours.in_line])
    lead.add(observed.sub(expected), product([in_line]))
    variance.add(
      product([ours.in_line, theirs.in_line, served, in_line - served]),
      product([in_line, in_line, in_line - 1]),
    )
  }

  Score { lead, variance }
}

data Fraction { top: Integer = Integer.from_int(0), bottom: Integer = Integer.from_int(1) }

fn Fraction.add(edit self, top: Integer, bottom: Integer) {
  @top = @top.mul(bottom).add(top.mul(@bottom))
  @bottom = @bottom.mul(bottom)
}

// Four counts multiplied together can be too large for an Int.
fn product(factors: [Int]) -> Integer {
  var total = Integer.from_int(1)
  for factor in factors { total = total.mul_int(factor) }
  total
}
