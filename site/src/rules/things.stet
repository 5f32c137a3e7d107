// Everything that can touch or be touched.
import ./traces { Traces }

pub table Ingredient | label: Str | traces: Traces {
  bread              | "bread"    | Traces {}
  tomato             | "tomato"   | Traces {}
  avocado            | "avocado"  | Traces {}
  potato             | "potato"   | Traces {}
  nuts               | "nuts"     | Traces { nuts: true }
  fish               | "fish"     | Traces { fish: true }
  egg                | "egg"      | Traces { egg: true }
}

pub type ToolKind = board | knife | spoon | pan

pub table Tool | label: Str    | kind: ToolKind {
  oak_board    | "oak board"   | :board
  green_board  | "green board" | :board
  knife        | "knife"       | :knife
  cleaver      | "cleaver"     | :knife
  spoon        | "spoon"       | :spoon
  iron_pan     | "iron pan"    | :pan
  copper_pan   | "copper pan"  | :pan
}

// Food sits on a surface. The other tools are utensils, which are brought to the food.
pub fn Tool.is_surface(self) -> Bool { @kind is :board | :pan }

// What the sink can wash. The hands are the apprentice's, since the cook's carry nothing.
pub type Washable = tool(Tool) | hands

pub fn Washable.thing(self) -> Thing {
  // A wash can't reach anything but what was sent to the sink.
  claim (result == :hands) == (self == :hands)
  claim every tool: Tool { (result == :tool(tool)) == (self == :tool(tool)) }

  match self {
    :tool(tool) => :tool(tool)
    :hands => :hands
  }
}

// Each piece of food and each plate has its own id, as the claims on Kitchen say.
pub type Thing = tool(Tool) | hands | food(ingredient: Ingredient, id: Int) | plate(id: Int)

pub spec fn Thing.is_newer_than(self, last_id: Int) -> Bool {
  match self {
    :food(_, id) | :plate(id) => id > last_id
    :tool(_) | :hands => false
  }
}

// What a thing carries before anything has touched it.
pub fn Thing.own_traces(self) -> Traces {
  // Every other claim takes this on trust, so it's said again here without the table.
  claim result.has(:nuts) == (self is :food(:nuts, _))
  claim result.has(:fish) == (self is :food(:fish, _))
  claim result.has(:egg) == (self is :food(:egg, _))

  match self {
    :food(ingredient, _) => ingredient.traces
    :tool(_) | :hands | :plate(_) => Traces {}
  }
}
