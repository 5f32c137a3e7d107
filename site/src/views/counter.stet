// The counter with its tools, sink and apprentice, and the pantry shelf below it.
import ../art/apprentice { ApprenticeArt }
import ../art/food { FoodArt }
import ../art/scenes { ThingArt }
import ../art/tools { BinArt, Burner, SinkArt, Smears, Suds, ToolArt }
import ../rules/clock { second }
import ../rules/kitchen { Kitchen }
import ../rules/things { Ingredient, Tool, Washable }
import ../state/game
import ../words
import ./station { Station }

pub view Counter() {
  <section class="counter" class.shared={game.service.kitchen.has_apprentice} aria-label="Counter">
    for tool in Tool.all {
      <div class="place-{tool.kind.name}"><ToolStation tool={tool}/></div>
    }
    <div class="place-sink"><Sink/></div>
    if game.service.kitchen.has_apprentice { <div class="place-hands"><ApprenticeStation/></div> }
  </section>
}

fn state_of(kitchen: Kitchen, item: Washable) -> Text {
  if kitchen.sink.first_where(other => other.item == item) is some(washing) {
    return "back in {(washing.done_at - kitchen.now()).ceil_div(second)}"
  }

  if item is :tool(tool) and kitchen.foods.get(tool) is some(food) {
    return if kitchen.is_cooking(tool) { "cooking…" } else { food.label() }
  }

  if kitchen.ledger.is_used(item) { "used" } else { "clean" }
}

view ToolStation(tool: Tool) {
  live state = state_of(game.service.kitchen, :tool(tool))
  live is_used = game.service.kitchen.ledger.is_used(:tool(tool))

  <Station spot={:tool(tool)} detail={@state}>
    <svg
      class="art"
      viewBox={if tool.is_surface() { "-60 -60 120 120" } else { "-28 -60 56 120" }}
      aria-hidden="true"
    >
      if tool.kind == :pan { <Burner is_lit={game.service.kitchen.is_cooking(tool)}/> }
      <g class.away={game.service.kitchen.is_washing(:tool(tool))}>
        <ToolArt tool={tool}/>
        if @is_used { <Smears/> }
      </g>
      if game.service.kitchen.foods.get(tool) is some(food) {
        <g class="pop" key={food.prep.name}>
          <FoodArt ingredient={food.ingredient} prep={food.prep}/>
        </g>
      }
    </svg>
    <b>{words.capitalized(tool.label)}</b>
    <span class="state" class.clean={not @is_used}>{@state}</span>
  </Station>
}

view ApprenticeStation() {
  live state = state_of(game.service.kitchen, :hands)
  live is_used = game.service.kitchen.ledger.is_used(:hands)

  <Station spot={:hands} detail={@state}>
    <svg class="art" viewBox="-60 -60 120 120" aria-hidden="true">
      <g class.away={game.service.kitchen.is_washing(:hands)}>
        <ApprenticeArt is_used={@is_used}/>
      </g>
    </svg>
    <b>"Apprentice"</b>
    <span class="state" class.clean={not @is_used}>{@state}</span>
  </Station>
}

view Sink() {
  live queue = game.service.kitchen.sink
  live state = if @queue.is_empty() { "empty" } else { "washing {@queue.size}" }

  <Station spot={:sink} detail={@state}>
    <svg class="art" viewBox="-60 -60 120 120" aria-hidden="true">
      <SinkArt/>
      for washing in @queue.reversed() {
        angle = if washing.item is :tool(tool) { Int(tool) * 50 + 20 } else { 0 }
        <g transform="translate(0 8) rotate({angle}) scale(.55)">
          <ThingArt thing={washing.item.thing()}/>
        </g>
      }
      if not @queue.is_empty() { <Suds/> }
    </svg>
    <b>"Sink"</b>
    <span class="state">{@state}</span>
  </Station>
}

pub view Pantry() {
  <section class="pantry" aria-label="Pantry">
    for ingredient in Ingredient.all {
      <div class="crate crate-{ingredient.name}">
        <Station spot={:crate(ingredient)}>
          <svg class="art" viewBox="-34 -30 68 60" aria-hidden="true">
            <FoodArt ingredient={ingredient}/>
          </svg>
          <b>{words.capitalized(ingredient.label)}</b>
        </Station>
      </div>
    }
    <div>
      <Station spot={:bin}>
        <svg class="art" viewBox="-34 -30 68 60" aria-hidden="true"><BinArt/></svg>
        <b>"Bin"</b>
      </Station>
    </div>
  </section>
}
