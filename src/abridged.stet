// Gives a long number's first and last digits and their count, without working out those between.
import big { Nat }
import u128
import ./product

const end_digits = 20  // How many digits are shown at each end of a long number.
const most_whole_digits = 60

// That's enough for `most_whole_digits`, with plenty to spare for what rounding loses.
const estimate_bits = 384

// `place_values` has the remainders of the first powers of 2^64.
const tail_modulus = u64(5).pow(end_digits)
const place_values = powers_of_a_word(257)

pub fn text(number: Nat) -> Text {
  // The fraction is just under log10(2), so this never counts more digits than there are.
  fewest_digits = Int(i128(number.bit_length()) * 30_102_999_566 / 100_000_000_000)
  dropped = max(0, fewest_digits - most_whole_digits - 1)
  head = drop_digits(number, dropped).decimal()
  if head.size <= most_whole_digits { return head }

  tail = last_digits(number).decimal()
  "{head[..end_digits]}...{tail.pad_start(end_digits, '0')} ({dropped + head.size} digits)"
}

// Divides by 10^count. Bounds on that power nearly always settle the quotient.
fn drop_digits(number: Nat, count: Size) -> Nat {
  five = Nat.from_u64(5)
  var low = Nat.from_u64(1), high = Nat.from_u64(1), shift = 0
  for bit in reverse 0..count.bit_width() {
    (low, high) = (low.mul(low), high.mul(high))
    if (count >> bit) % 2 == 1 { (low, high) = (low.mul(five), high.mul(five)) }
    excess = max(0, low.bit_length() - estimate_bits)
    if excess > 0 {
      (low, high) = (low.shr(excess), high.shr(excess).add(Nat.from_u64(1)))
    }

    shift = 2 * shift + excess
  }

  top = number.shr(count + shift)
  least = divide(top, high).quotient
  if least == divide(top, low).quotient { return least }
  divide(number.shr(count), product.power(five, count)).quotient
}

// All but the lowest word make a multiple of 2^20, so they only matter modulo 5^20.
fn last_digits(number: Nat) -> Nat {
  shortened = Nat.from_limbs([number.limbs[0], modulo_tail(number.limbs[1..])])
  divide(shortened, Nat.from_u64(10).pow(end_digits)).remainder
}

simd fn modulo_tail(words: [u64]) -> u64 {
  block = place_values.size - 1
  var remainder: u64 = 0
  for k in reverse 0..words.size.ceil_div(block) {
    var sum = u128.mul_wide(remainder, place_values[block])  // It stays below 2^120.
    for at, word in words.chunk_up_to(k, block) {
      sum = sum.wrapping_add(u128.mul_wide(word, place_values[at]))
    }

    remainder = (sum.high % tail_modulus).div_wide(sum.low, tail_modulus).1
  }

  remainder
}

fn powers_of_a_word(count: Size) -> List<u64> {
  var powers: List<u64> = [1]
  for at in 1..count { powers.push(powers[at - 1].div_wide(0, tail_modulus).1) }
  powers
}

// Long division is the quick kind here, where the quotient is short.
fn divide(number: Nat, power: Nat) -> big.NatDivision {
  number.long_div_rem(power) else panic("a power of 5 or 10 isn't 0")
}
