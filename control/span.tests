test "a product's span reaches the furthest products of the ends" {
  expect Span { least: -2.0, most: 3.0 }.times(Span { least: -5.0, most: 1.0 })
    == Span { least: -15.0, most: 10.0 }
}

test "a factor of zero still holds a product whose span has overflowed" {
  widest = Span.across(finite_numbers)
  expect widest.times(widest).times(Span.only(0.0)) == Span.only(0.0)
}
