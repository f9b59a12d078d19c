import big { Nat }
import ./plain

type Shift = Int where 0 <= it < 64
type Words = List<u64> where it.size > 0

const all_ones = u64.max_value()

fn expect_exact_hop(tables: Tables, multiplier: Multiplier, start: [u64], most: Int) {
  hop = tables.look_up(start[0], most)
  expect 1 <= hop.profile.halvings <= most and hop.addend <= hop.factor

  var words = copy start
  hop.apply(edit words)
  expect (Nat.from_limbs(words), hop.profile.odd_steps)
    == plain.after_halvings(Nat.from_limbs(start), multiplier, hop.profile.halvings)
}

test "every entry of a table has the effect of its single steps" {
  multiplier: Multiplier = each(3, 5)
  tables = Tables.new(multiplier, 12)
  for low in 0..1 << 12 {
    expect_exact_hop(tables, multiplier, [u64(low) + (7 << 12)], 12)
  }
}

test "a hop has the effect of its single steps" (
  start: Words,
  multiplier: Multiplier,
  most: Shift,
) {
  expect_exact_hop(Tables.new(multiplier, 4), multiplier, start, most + 1)
}

test "hops whose factors and addends fill a word" {
  multiplier: Multiplier = each(1, 3, 5, 0xffff_ffff, 0x1_0000_0001, all_ones)
  tables = Tables.new(multiplier, 5)
  for low in [0, 1, all_ones - 1, all_ones] {
    for most in [1, 4, 5, 63, 64, 1000] {
      expect_exact_hop(tables, multiplier, [low, all_ones, all_ones], most)
    }
  }
}

test "one pass multiplies and adds exactly" (start: Words, shift: Shift, factor: u64, addend: u64) {
  var words = copy start
  multiply_add(edit words, shift, factor, addend)
  expect Nat.from_limbs(words)
    == Nat.from_limbs(start).shr(shift).mul(Nat.from_u64(factor)).add(Nat.from_u64(addend))
}
