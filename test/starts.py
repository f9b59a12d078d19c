# Builds starts whose flights are hard to jump through.


# Returns a number whose steps keep it near its starting height, so that records come and go.
# With `stays_above`, they don't take it below that height.
def hovering(rng, multiplier, halvings, stays_above=False):
    low, landing, factor = 0, 0, 1
    for done in range(halvings):
        is_odd = rng.random() < (0.9 if factor.bit_length() <= done else 0.1)
        is_odd |= stays_above and factor.bit_length() <= done + 1
        if landing & 1 != is_odd:
            low, landing = low + (1 << done), landing + factor
        if is_odd:
            landing, factor = multiplier * landing + 1, multiplier * factor
        landing >>= 1
    return low + (1 << (halvings + 100))


# Returns a number whose low bits repeat this many odd steps in this many halvings. A turn takes n to
# (multiplier^odd_steps * n + added) / 2^halvings, and so leaves added / gap as it is.
def repeating(multiplier, odd_steps, halvings, bits):
    gap = 2**halvings - multiplier**odd_steps
    added = 0
    for at in range(odd_steps):
        added = added * multiplier + 2 ** (halvings * at // odd_steps)

    # This divides by the gap modulo 2^bits, far more quickly than its inverse would.
    low = (added + (-added * pow(2, -bits, gap) % gap << bits)) // gap % 2**bits
    return 2 ** (bits + 100) + low
