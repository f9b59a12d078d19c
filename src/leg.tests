test "a stride is only thinned if the glance had a few odd steps" {
  stride = Span { halvings: 2200, odd_steps: 1000 }
  expect thinned(stride, Profile { halvings: 256, odd_steps: each(0, 17, 128) }) == stride
  expect thinned(stride, Profile { halvings: 256, odd_steps: 4 })
    == Span { ..stride, odd_steps: 69 }
}
