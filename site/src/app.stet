import ./art/food { FoodArt }
import ./art/tools { ToolArt }
import ./rules/menu { Part }
import ./rules/things { Ingredient, Tool }

view Page() {
  <main class="row">
    for tool in Tool.all {
      <Sample label={tool.label}><ToolArt tool={tool}/></Sample>
    }
    for ingredient in Ingredient.all {
      <Sample label={ingredient.label}><FoodArt ingredient={ingredient}/></Sample>
    }
    for part in Part.all {
      <Sample label={part.label}><FoodArt ingredient={part.ingredient} prep={part.prep}/></Sample>
    }
  </main>
}

view Sample(label: Str, children: view()) {
  <svg class="art" width="150" viewBox="-60 -60 120 120" role="img" aria-label={label}>
    children()
  </svg>
}
