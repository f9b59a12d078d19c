part of residue

proof fn power_splits(base: Residue, exponent: Int) {
  require exponent > 0

  spec root = big.power(base, exponent / 2) % prime
  claim big.power(base, exponent) % prime
    == if exponent % 2 == 0 { root * root % prime } else { root * root % prime * base % prime }

  big.square_and_multiply_mod(base, exponent, 0, prime)
}

proof fn words_split(words: [u64], at: Int, end: Int) {
  require 0 <= at <= end <= words.size

  spec low = limbs_value(words[..at]) % prime
  spec high = limbs_value(words[at..end]) % prime
  claim limbs_value(words[..end]) % prime == (high * (big.power(2, 64 * at) % prime) + low) % prime

  big.value_of_concat(words[..at], words[at..end])
  big.limb_place_value(at)
}

proof fn word_joins(words: [u64], at: Int, sum: Int) {
  require 0 <= at < words.size, sum >= 0, sum % prime == limbs_value(words[..at]) % prime

  spec place = big.power(2, 64 * at)
  claim (sum + words[at] * (place % prime)) % prime == limbs_value(words[..at + 1]) % prime

  big.prefix_value_step(words, at)
  big.limb_place_value(at)
}

proof fn places_multiply(at: Int, end: Int) {
  require 0 <= at <= end
  claim big.power(2, 64 * end) % prime
    == big.power(2, 64 * at) % prime * (big.power(2, 64 * (end - at)) % prime) % prime

  big.exponents_add(2, 64 * at, 64 * (end - at))
}
