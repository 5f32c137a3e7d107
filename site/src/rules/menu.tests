test "every part is in some dish, and is made in just one way" (part: Part) {
  expect Dish.all.any(dish => dish.parts().has(part))
  expect part_from(part.ingredient, part.prep) == part
}

test "the most allergic guest forbids all that isn't in the dish" (seed: u32) {
  var rng = random.new(seed)
  order = random_order(edit rng, 100)
  expect order.forbids == order.dish.traces().complement()
  expect random_order(edit rng, 0).forbids == Traces {}
}
