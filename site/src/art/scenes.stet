// Drawings that combine food and equipment.
import ../rules/menu { Part }
import ./food { FoodArt }
import ./tools { PlateArt }

pub view Dinner(parts: [Part]) {
  <PlateArt/>
  for i, part in parts key i {
    <g transform="translate({i * 32 - 16} {i * 28 - 14}) scale(.88)">
      <g class="pop"><FoodArt ingredient={part.ingredient} prep={part.prep}/></g>
    </g>
  }
}
