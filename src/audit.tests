import big { Nat }
import ./lookup { Tables }
import ./plain
import ./reel { Reel }
import ./rule { Multiplier, Span }

// A low bit sends the later hops the wrong way, and a high one only spoils the landing.
test "any bit that goes wrong halfway through a jump shows at its end" {
  tables = Tables(each(1, 3, 5, u64.max_value()), 4)
  start = plain.random_number(1, 300).limbs
  var halfway = Reel(start), first_half = Audit(tables.multiplier, start)
  _ = tables.walk(edit halfway, edit first_half, Span.of_halvings(100), true, (_, _) => {})
  expect residue.of_words(halfway.words()) == first_half.expected

  for bit in 0..190 {
    var words = halfway.words()
    words[bit / 64] ^= u64(1) << (bit % 64)
    var number = Reel(words), audit = copy first_half
    _ = tables.walk(edit number, edit audit, Span.of_halvings(150), true, (_, _) => {})
    expect residue.of_words(number.words()) != audit.expected
  }
}

test "a streak only passes if the number ends in it" {
  (start, is_ones) = each((u64(0x500), false), (u64(0x4ff), true))
  for count in 0..20 {
    run = Streak { is_ones, count }
    var audit = Audit(3, [start])
    audit.ride(run)
    passes = residue.of_words(run.landing(Nat.from_u64(start)).limbs) == audit.expected
    expect passes == (count <= 8)
  }
}
