// Drawings that combine food and equipment.
import ../rules/kitchen { Kitchen }
import ../rules/menu { Part }
import ../rules/moves { Spot }
import ../rules/things { Thing }
import ./apprentice { HandsArt }
import ./food { FoodArt }
import ./tools { PlateArt, ToolArt }

pub view Dinner(parts: [Part]) {
  <PlateArt/>
  for i, part in parts key i {
    <g transform="translate({i * 32 - 16} {i * 28 - 14}) scale(.88)">
      <g class="pop"><FoodArt ingredient={part.ingredient} prep={part.prep}/></g>
    </g>
  }
}

// What comes away in the hand when a spot is picked up.
pub view Lifted(kitchen: Kitchen, spot: Spot) {
  match spot {
    :crate(ingredient) => <FoodArt ingredient={ingredient}/>
    :tool(tool) => if kitchen.foods.get(tool) is some(food) {
      <FoodArt ingredient={food.ingredient} prep={food.prep}/>
    } else {
      <ToolArt tool={tool}/>
    }
    :hands => <HandsArt/>
    :plate(number) => if kitchen.ticket(number) is some(ticket) { <Dinner parts={ticket.plated}/> }
    :sink | :bin => {}
  }
}

pub view ThingArt(thing: Thing) {
  match thing {
    :tool(tool) => <ToolArt tool={tool}/>
    :hands => <HandsArt/>
    :food(ingredient, _) => <g transform="scale(1.5)"><FoodArt ingredient={ingredient}/></g>
    :plate(_) => <PlateArt/>
  }
}
