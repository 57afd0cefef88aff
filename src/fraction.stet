// Exact fractions whose denominator is a power of two. Each generation halves an ancestor's share,
// so a pedigree needs no others, but a deep one needs more than 64 bits.
import big { Nat }

// A fraction as a textbook has it, for claims. It needn't be in lowest terms.
pub spec data Ratio { top: Int, bottom: Int }

pub spec fn whole(number: Int) -> Ratio { Ratio { top: number, bottom: 1 } }

pub spec fn Ratio.mean(self, other: Ratio) -> Ratio {
  Ratio { top: @top * other.bottom + other.top * @bottom, bottom: 2 * @bottom * other.bottom }
}

pub spec fn Ratio.equals(self, other: Ratio) -> Bool {
  @bottom > 0 and other.bottom > 0 and @top * other.bottom == other.top * @bottom
}

// As in "3/16", or "0".
pub spec fn Ratio.spelling(self) -> [u8] {
  if @bottom == 1 {
    signed_decimal(@top)
  } else {
    signed_decimal(@top) + "/" + signed_decimal(@bottom)
  }
}

// numerator / 2^halvings
pub type Fraction { numerator: Nat, halvings: Size }
  // It's in lowest terms.
  claim @halvings == 0 or @numerator.value() % 2 == 1

pub spec fn Fraction.ratio(self) -> Ratio {
  Ratio { top: @numerator.value(), bottom: big.power(2, @halvings) }
}

pub fn Fraction.zero() -> Fraction {
  claim result.ratio().equals(whole(0))

  Fraction { numerator: Nat.zero(), halvings: 0 }
}

pub fn Fraction.one() -> Fraction {
  claim result.ratio().equals(whole(1))

  Fraction { numerator: Nat.from_u64(1), halvings: 0 }
}

pub fn Fraction.mean(self, other: Fraction) -> Fraction {
  claim result.ratio().equals(@ratio().mean(other.ratio()))

  common = max(@halvings, other.halvings)
  sum = @numerator.shl(common - @halvings).add(other.numerator.shl(common - other.halvings))
  proof big.exponents_add(2, common - @halvings, @halvings)
  proof big.exponents_add(2, common - other.halvings, other.halvings)
  spec unreduced = Ratio { top: sum.value(), bottom: big.power(2, common + 1) }
  prove unreduced.equals(@ratio().mean(other.ratio()))

  in_lowest_terms(sum, common + 1)
}

fn in_lowest_terms(take numerator: Nat, halvings: Size) -> Fraction {
  spec given = Ratio { top: (old numerator).value(), bottom: big.power(2, halvings) }
  claim result.ratio().equals(given)

  var left = halvings
  while left > 0 and not numerator.is_odd() {
    // Halving both parts keeps the value.
    invariant given.equals(Ratio { top: numerator.value(), bottom: big.power(2, left) })

    numerator = numerator.shr(1)
    left -= 1
  }

  Fraction { numerator, halvings: left }
}

fn Fraction.denominator(self) -> Nat { Nat.from_u64(1).shl(@halvings) }

pub Fraction is Shown {
  fn text(self) -> Text {
    claim result == @ratio().spelling()

    if @halvings == 0 { "{@numerator}" } else { "{@numerator}/{@denominator()}" }
  }
}

// The percentage to two places, as in "18.75".
pub fn Fraction.rounded_percent(self) -> Text {
  scaled = @numerator.to_integer().mul_int(100 * 100)
  hundredths = scaled.div_rounded(@denominator().to_integer(), :half_up)?.to_int()
    else panic("means of 0 and 1 are between 0 and 1")
  "{hundredths / 100}.{(hundredths % 100).zero_pad(2)}"
}

pub proof fn equality_is_transitive(a: Ratio, b: Ratio, c: Ratio) {
  require a.equals(b), b.equals(c)
  claim a.equals(c)
}

pub proof fn means_of_equals_are_equal(a: Ratio, b: Ratio, same_a: Ratio, same_b: Ratio) {
  require a.equals(same_a), b.equals(same_b)
  claim a.mean(b).equals(same_a.mean(same_b))
}
