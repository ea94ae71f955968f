test "there are sixty bars, each with a name of its own" {
  expect Bar.all.size == 60
  expect Set.of(Bar.all.map(bar => bar.title)).size == 60
}

test "every way of describing a bar fits at least five of them" {
  for hue in Hue.all { expect Bar.all.count(bar => bar.hue == hue) >= 5 }
  for opacity in Opacity.all { expect Bar.all.count(bar => bar.opacity == opacity) >= 5 }
  for stiffness in Stiffness.all { expect Bar.all.count(bar => bar.stiffness == stiffness) >= 5 }
  for reheating in Reheating.all { expect Bar.all.count(bar => bar.reheating == reheating) >= 5 }
}

expect Bar.pillar_box.stock_number() == "01"
expect Bar.clear.stock_number() == "60"
