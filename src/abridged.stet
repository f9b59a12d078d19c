// Gives a long number's first and last digits and their count, without working out those between.
import big { Nat }
import u128 { U128 }
import ./limbs
import ./product

const end_digits = 20  // How many digits are shown at each end of a long number.
const most_whole_digits = 60

// The digits that are dropped come in steps of this many, so that numbers of about the same length
// call for the same power. Those that are left still fit two words.
const dropped_step = 16

// That's enough for a start and the peaks that are round multiples of it.
const most_kept_powers = 4

// That's enough for the digits that are left, with plenty to spare for what rounding loses.
const estimate_bits = 384

// `place_values` has the remainders of the first powers of 2^64.
const tail_modulus = u64(5).pow(end_digits)
const place_values = powers_of_a_word(257)

// The first digits of a nearly round number, such as 10^1000000 - 1, take a whole power of 10 to
// settle. A survey's next rows are likely to need it too, so the latest few are kept.
pub type Abridger { powers: List<PowerOfTen> = [] }

type PowerOfTen { exponent: Size, high_words: Nat }

pub fn Abridger.new() -> Abridger { Abridger {} }

pub fn Abridger.text(edit self, number: Nat) -> Text {
  // The fraction is just under log10(2), so this never counts more digits than there are.
  fewest_digits = Int(i128(number.bit_length()) * 301_029_995_663_981_195 / Int(10).pow(18))
  spare = if fewest_digits > most_whole_digits { fewest_digits - end_digits } else { 0 }
  dropped = spare / dropped_step * dropped_step
  head = @drop_digits(number, dropped).decimal()
  if dropped + head.size <= most_whole_digits { return head }

  tail = last_digits(number).decimal()
  "{head[..end_digits]}...{tail.pad_start(end_digits, '0')} ({dropped + head.size} digits)"
}

// Divides by 10^count. Bounds on that power nearly always settle the quotient.
fn Abridger.drop_digits(edit self, number: Nat, count: Size) -> Nat {
  five = Nat.from_u64(5)
  var low = Nat.from_u64(1), high = Nat.from_u64(1), shift = 0
  for bit in reverse 0..count.bit_width() {
    (low, high) = (low.mul(low), high.mul(high))
    if (count >> bit) % 2 == 1 { (low, high) = (low.mul(five), high.mul(five)) }
    excess = max(0, low.bit_length() - estimate_bits)
    if excess > 0 {
      (low, high) = (low.shr(excess), high.shr(excess).add(Nat.from_u64(1)))
    }

    shift = 2 * shift + excess
  }

  top = number.shr(count + shift)
  least = divide(top, high).quotient
  most = divide(top, low).quotient
  if least == most { return least }

  // The bounds are too close for the two to differ by more than 1.
  if is_below(number.limbs[count / 64..], most, @power_of_ten(count).limbs) { least } else { most }
}

// Returns 10^exponent without its lowest exponent / 64 words, which are 0.
fn Abridger.power_of_ten(edit self, exponent: Size) -> edit Nat {
  at = @powers.find_where(power => power.exponent == exponent) else {
    if @powers.size == most_kept_powers { _ = @powers.remove(0) }
    high_words = product.power(Nat.from_u64(5), exponent).shl(exponent % 64)
    @powers.push(PowerOfTen { exponent, high_words })
    @powers.size - 1
  }

  @powers[at].high_words
}

// Is the number below head * factor? That product is worked out a word at a time, and isn't stored.
simd fn is_below(words: [u64], head: Nat, factor: [u64]) -> Bool {
  require head.limbs.size <= 2, factor.size <= words.size

  (low, high) = (head.limbs.get(0) else 0, head.limbs.get(1) else 0)
  var carry = U128 {}, last_unequal: (u64, u64) = (0, 0)
  for at, own in factor {
    (word, middle) = limbs.word_multiply_add(own, low, carry.low)
    carry = u128.mul_wide(own, high)
      .wrapping_add(U128 { low: middle })
      .wrapping_add(U128 { low: carry.high })
    if words[at] != word { last_unequal = (words[at], word) }
  }

  limbs.is_below([last_unequal.0] + words[factor.size..], [last_unequal.1, carry.low, carry.high])
}

// All but the lowest word make a multiple of 2^20, so they only matter modulo 5^20.
fn last_digits(number: Nat) -> Nat {
  shortened = Nat.from_limbs([number.limbs[0], modulo_tail(number.limbs[1..])])
  divide(shortened, Nat.from_u64(10).pow(end_digits)).remainder
}

simd fn modulo_tail(words: [u64]) -> u64 {
  block = place_values.size - 1
  var remainder: u64 = 0
  for k in reverse 0..words.size.ceil_div(block) {
    var sum = u128.mul_wide(remainder, place_values[block])  // It stays below 2^120.
    for at, word in words.chunk_up_to(k, block) {
      sum = sum.wrapping_add(u128.mul_wide(word, place_values[at]))
    }

    remainder = (sum.high % tail_modulus).div_wide(sum.low, tail_modulus).1
  }

  remainder
}

fn powers_of_a_word(count: Size) -> List<u64> {
  var powers: List<u64> = [1]
  for at in 1..count { powers.push(powers[at - 1].div_wide(0, tail_modulus).1) }
  powers
}

// Long division is the quick kind here, where the quotient is short.
fn divide(number: Nat, power: Nat) -> big.NatDivision {
  number.long_div_rem(power) else panic("a power of 5 or 10 isn't 0")
}
