part of jump

proof fn low_words_suffice(found: Profile, jumper: Jumper, words: [u64], count: Size) {
  spec low = jumper.course(limbs_value(words[..min(count, words.size)]))

  require found.describes(low), found.halvings <= 64 * count

  claim found.describes(jumper.course(limbs_value(words)))

  if count < words.size {
    big.value_split_at_limb(words, count)
    big.limb_place_value(count)
    profile.same_low_bits_same_profile(found, low, limbs_value(words[count..]), 64 * count)
  }
}

proof fn low_words_are_as_safe(ground: Ground, words: [u64], count: Size, halvings: Int) {
  spec low = limbs_value(words[..min(count, words.size)])

  require ground.is_safe_for(low, halvings), 0 <= halvings <= 64 * count

  claim ground.is_safe_for(limbs_value(words), halvings)

  if count < words.size {
    big.value_split_at_limb(words, count)
    big.limb_place_value(count)
    stretches_join(ground, limbs_value(words), 0, ground, low, 64 * count, halvings)
  }
}
