test "a node's children have the square roots of its root, and of that root's negative" (at: u32) {
  node = Int(at) << each(0, 15)
  for (child, sign) in [(2 * node, 1.0), (2 * node + 1, -1.0)] {
    squared = root(child).spread().times(root(child).spread())
    expect (squared.re[0] - sign * root(node).re).abs() < 2e-15
    expect (squared.im[0] - sign * root(node).im).abs() < 2e-15
  }
}
