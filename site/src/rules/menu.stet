// What the kitchen can make, and what a guest can ask for.
import random { Rng }
import ./things { Ingredient }
import ./traces { Trace, Traces }

pub type Prep = whole | chopped | mashed | fried | stirred

pub table Part   | label: Str       | ingredient: Ingredient | prep: Prep {
  sliced_bread   | "sliced bread"   | :bread                 | :chopped
  toast          | "toast"          | :bread                 | :fried
  sliced_tomato  | "sliced tomato"  | :tomato                | :chopped
  fried_tomato   | "fried tomato"   | :tomato                | :fried
  tomato_sauce   | "tomato sauce"   | :tomato                | :stirred
  sliced_avocado | "sliced avocado" | :avocado               | :chopped
  guacamole      | "guacamole"      | :avocado               | :mashed
  mash           | "mash"           | :potato                | :mashed
  chips          | "chips"          | :potato                | :fried
  chopped_nuts   | "chopped nuts"   | :nuts                  | :chopped
  nut_butter     | "nut butter"     | :nuts                  | :mashed
  roasted_nuts   | "roasted nuts"   | :nuts                  | :fried
  sashimi        | "sashimi"        | :fish                  | :chopped
  fried_fish     | "fried fish"     | :fish                  | :fried
  runny_egg      | "runny egg"      | :egg                   | :fried
  soft_scramble  | "soft scramble"  | :egg                   | :stirred
}

pub fn part_from(ingredient: Ingredient, prep: Prep) -> Part? {
  Part.all.first_where(part => part.ingredient == ingredient and part.prep == prep)
}

pub table Dish      | label: Str          | main: Part     | side: Part {
  fish_and_chips    | "Fish and chips"    | :fried_fish    | :chips
  fish_pie          | "Fish pie"          | :fried_fish    | :mash
  poke_bowl         | "Poke bowl"         | :sashimi       | :sliced_avocado
  ceviche           | "Ceviche"           | :sashimi       | :sliced_tomato
  trout_amandine    | "Trout amandine"    | :fried_fish    | :chopped_nuts
  scramble_on_toast | "Scramble on toast" | :soft_scramble | :toast
  shakshuka         | "Shakshuka"         | :runny_egg     | :tomato_sauce
  egg_and_soldiers  | "Egg and soldiers"  | :runny_egg     | :sliced_bread
  nut_sandwich      | "Nut sandwich"      | :nut_butter    | :sliced_bread
  romesco           | "Romesco"           | :roasted_nuts  | :fried_tomato
  crunch_salad      | "Crunch salad"      | :chopped_nuts  | :sliced_avocado
  avocado_toast     | "Avocado toast"     | :guacamole     | :toast
  bruschetta        | "Bruschetta"        | :sliced_tomato | :toast
  patatas_bravas    | "Patatas bravas"    | :chips         | :tomato_sauce
}

pub fn Dish.parts(self) -> List<Part> { [@main, @side] }

// What the dish carries even when it's made with spotless tools.
pub fn Dish.traces(self) -> Traces { @main.ingredient.traces.union(@side.ingredient.traces) }

// Nobody orders what they can't eat, so a careful cook can fill every order.
pub data Order { dish: Dish, forbids: Traces = Traces {} } where not forbids.overlaps(dish.traces())

// Each trace that the dish doesn't have is forbidden with a chance of `allergy_percent`.
pub fn random_order(edit rng: Rng, allergy_percent: Int) -> Order {
  dish = Dish.all[rng.below(Dish.all.size)]
  var forbids = Traces {}
  for trace in Trace.all {
    if not dish.traces().has(trace) and rng.below(100) < allergy_percent {
      forbids = forbids.union(Traces.only(trace))
    }
  }

  Order { dish, forbids }
}
