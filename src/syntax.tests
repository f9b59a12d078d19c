test "a formula that's cut off anywhere passes as a beginning, until a slip follows" {
  formula = " 0x1f ^ k*10 -\n0x0+k "
  for size in 0..=formula.size {
    check_beginning(formula[..size], may_have_k: true)
    expect check_beginning("{formula[..size]}?", may_have_k: true) fails :malformed
  }
}
