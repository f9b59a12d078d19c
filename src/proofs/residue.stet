part of residue

// Residues can stand in for the numbers in a multiply-and-add.
pub proof fn multiply_add_agrees(a: Int, b: Int, c: Int) {
  require a >= 0, b >= 0, c >= 0
  claim (a * b + c) % prime == (a % prime * (b % prime) + c % prime) % prime

  prove a * b == prime * (a / prime * b + a % prime * (b / prime)) + a % prime * (b % prime)

  mul_nonnegative(a, b)
}

proof fn power_splits(base: Residue, exponent: Int) {
  require exponent > 0

  spec root = big.power(base, exponent / 2) % prime
  claim big.power(base, exponent) % prime
    == if exponent % 2 == 0 { root * root % prime } else { root * root % prime * base % prime }

  big.square_and_multiply_mod(base, exponent, 0, prime)
}

proof fn words_split(words: [u64], at: Int, end: Int) {
  require 0 <= at <= end <= words.size

  spec low = limbs_value(words[..at]) % prime
  spec high = limbs_value(words[at..end]) % prime
  claim limbs_value(words[..end]) % prime == (high * (big.power(2, 64 * at) % prime) + low) % prime

  prove words[..at] + words[at..end] == words[..end]
  big.value_of_concat(words[..at], words[at..end])
  big.limb_place_value(at)
  multiply_add_agrees(limbs_value(words[at..end]), big.power(2, 64 * at), limbs_value(words[..at]))
}

proof fn word_joins(words: [u64], at: Int, sum: Int) {
  require 0 <= at < words.size, sum >= 0, sum % prime == limbs_value(words[..at]) % prime

  spec place = big.power(2, 64 * at)
  claim (sum + words[at] * (place % prime)) % prime == limbs_value(words[..at + 1]) % prime

  big.prefix_value_step(words, at)
  big.limb_place_value(at)
  multiply_add_agrees(words[at], place, limbs_value(words[..at]))
  multiply_add_agrees(words[at], place % prime, sum)
}

proof fn places_multiply(at: Int, end: Int) {
  require 0 <= at <= end
  claim big.power(2, 64 * end) % prime
    == big.power(2, 64 * at) % prime * (big.power(2, 64 * (end - at)) % prime) % prime

  big.exponents_add(2, 64 * at, 64 * (end - at))
  multiply_add_agrees(big.power(2, 64 * at), big.power(2, 64 * (end - at)), 0)
}
