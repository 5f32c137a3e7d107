// The rail of tickets, each with its plate.
import ../art/food { FoodArt }
import ../art/scenes { Dinner }
import ../art/tools { ToolArt }
import ../rules/clock { second }
import ../rules/menu { Part, Prep }
import ../rules/service { rail_size }
import ../rules/things { Tool }
import ../rules/tickets { Ticket }
import ../state/game
import ./kitchen_button { KitchenButton }
import ./station { Station }

const hurry_seconds = 12

pub view Rail() {
  <section class="rail" aria-label="Orders">
    for hook in 0..rail_size {
      <div class="hook">
        if game.service.kitchen.ticket_on(hook) is some(ticket) {
          <TicketCard key={ticket.number} ticket={ticket}/>
        }
      </div>
    }
  </section>
}

view TicketCard(ticket: Ticket) {
  live ticks_left = ticket.leaves_at - game.service.now()
  live seconds_left = @ticks_left.ceil_div(second)

  <article id="order-{ticket.number}" class="order" class.hurry={@seconds_left <= hurry_seconds}>
    <div class="ticket">
      <header>
        <span>"Order {ticket.number}"</span><span class="wait">"{@seconds_left}s"</span>
      </header>
      <div class="patience">
        <div style.width="{100 * @ticks_left / (ticket.leaves_at - ticket.arrived_at)}%"></div>
      </div>
      <h2>{ticket.order.dish.label}</h2>
      <ul>
        for part in ticket.order.dish.parts() {
          <li class.done={not ticket.needs(part)}><Recipe part={part}/></li>
        }
      </ul>
      <p class="forbids">
        for trace in ticket.order.forbids.list() {
          <b class="trace trace-{trace.name}">"No {trace.label}"</b>
        }
        if ticket.order.forbids.list().is_empty() { <span>"No allergies"</span> }
      </p>
    </div>
    <div class="setting">
      <Station
        spot={:plate(ticket.number)}
        detail={ticket.plated.map(part => part.label).join(", ")}
      >
        <svg class="art" viewBox="-58 -58 116 116" aria-hidden="true">
          <Dinner parts={ticket.plated}/>
        </svg>
      </Station>
      <KitchenButton
        control={:serve(ticket.number)}
        class="serve"
        aria-label="Serve order {ticket.number}"
        disabled={not ticket.is_complete()}
      >
        "Serve"
      </KitchenButton>
    </div>
  </article>
}

// The tools that illustrate each way of preparing food. Any tool of the same kind will do.
table example_tools(prep: Prep) -> List<Tool> {
  :whole   => []
  :chopped => [:oak_board, :knife]
  :mashed  => [:oak_board, :spoon]
  :fried   => [:iron_pan]
  :stirred => [:iron_pan, :spoon]
}

view Recipe(part: Part) {
  live tools = example_tools(part.prep)

  <svg class="art" viewBox="-34 -32 170 64" aria-hidden="true">
    <FoodArt ingredient={part.ingredient}/>
    for i, tool in @tools key i {
      <g transform="translate({68 + i * 50} 0) scale(.54)" stroke-width="4">
        <ToolArt tool={tool}/>
      </g>
    }
  </svg>
  <span>
    <b>{part.ingredient.label}</b>" "<small>{@tools.map(tool => tool.kind.name).join("+")}</small>
  </span>
}
