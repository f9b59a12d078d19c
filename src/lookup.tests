import big { Nat }
import ./plain
import ./residue

type Shift = Int where 0 <= it < 64
type Words = List<u64> where it.size > 0

const all_ones = u64.max_value()
const wide_tables = [Tables(1, 12), Tables(3, 12), Tables(5, 12)]

// Checks each hop that it takes to cover the halvings, and then what their passes leave.
fn expect_exact_hop(tables: Tables, multiplier: Multiplier, start: [u64], most: Int) {
  var walked = Reel(start), number = Nat.from_limbs(start), audit = Audit(tables.multiplier, start)
  covered = tables.walk(
    edit walked,
    edit audit,
    Span.of_halvings(most),
    is_wanted: true,
    (_, hop) => {
      expect 1 <= hop.halvings <= most and hop.addend <= hop.factor
      landing = number.shr(hop.halvings).mul(Nat.from_u64(hop.factor)).add(Nat.from_u64(hop.addend))
      expect (landing, hop.odd_steps) == plain.after_halvings(number, multiplier, hop.halvings)
      number = landing
    },
  )

  expect audit.expected == residue.of_words(number.limbs)
  expect covered.halvings == most
  expect (Nat.from_limbs(walked.words()), covered.odd_steps)
    == plain.after_halvings(Nat.from_limbs(start), multiplier, most)
}

test "every entry of a table has the effect of its single steps" {
  multiplier: Multiplier = each(3, 5)
  tables = Tables.new(multiplier, 12)
  for low in 0..1 << 12 {
    expect_exact_hop(tables, multiplier, [u64(low) + (7 << 12)], 12)
  }
}

test "a hop has the effect of its single steps" (
  start: Words,
  multiplier: Multiplier,
  most: Shift,
) {
  expect_exact_hop(Tables.new(multiplier, 4), multiplier, start, most + 1)
}

test "hops whose factors and addends fill a word" {
  multiplier: Multiplier = each(1, 3, 5, 0xffff_ffff, 0x1_0000_0001, all_ones)
  tables = Tables.new(multiplier, each(1, 5, 12))
  for low in [0, 1, all_ones - 1, all_ones] {
    for most in [1, 4, 5, 63, 64, 1000] {
      expect_exact_hop(tables, multiplier, [low, all_ones, all_ones], most)
    }
  }
}

test "a walk stops on its last odd step that's allowed" (word: u64, odd_steps: Shift) {
  var number = Reel([word]), audit = Audit(3, [word])
  most = Span { halvings: 200, odd_steps }
  covered = Tables.new(3, 4).walk(edit number, edit audit, most, is_wanted: true, (_, _) => {})
  expect most.minus(covered).is_empty()
  expect covered.odd_steps == plain.after_halvings(Nat.from_u64(word), 3, covered.halvings).1
}

test "a sprint has the effect of its single steps" (seed: u32) {
  multiplier: Multiplier = 1 + 2 * (seed % 3)
  expect_exact_hop(wide_tables[Int(seed % 3)], multiplier, plain.patchy_words(seed, 16), 1000)
}
