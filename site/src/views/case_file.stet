// A case, pinned up as photographs joined by red string.
import ../art/portrait { Portrait }
import ../art/scenes { ThingArt }
import ../rules/cases { Case, Chain }
import ../rules/clock { clock_text }
import ../rules/things { Thing }
import ../state/game
import ../testimony

const reveal_ms = 450

// The page shows only one case file at a time.
pub fn bring_top_into_view() { Window.scroll_into_view("case-header") }

pub view CaseFile(case: Case, found_again: [Int] = []) {
  live chains = case.chains(game.service.kitchen.ledger)

  <article class="case-file">
    <header id="case-header">
      <div class="face"><Portrait is_cross={true}/></div>
      <div>
        <h2>{testimony.question(@chains)}</h2>
        if game.service.kitchen.has_apprentice and testimony.answer(@chains) is some(answer) {
          <p class="answer">{answer}</p>
        }
        <p class="finding">{testimony.finding(case, @chains)}</p>
        if testimony.found_again(found_again) is some(line) { <p class="again">{line}</p> }
      </div>
      <b class="stamp">
        if case.cause is :swab(_) { "Failed swab" } else { "Returned" }
      </b>
    </header>
    if @chains.size > 1 {
      <nav aria-label="Chains">
        for chain in @chains {
          <button
            class="trace trace-{chain.trace.name}"
            on.click={Window.scroll_to("chain-{chain.trace.name}")}
          >
            {chain.trace.label}
          </button>
        }
      </nav>
    }
    for chain in @chains { <Evidence chain={chain} among={@chains}/> }
  </article>
}

// The photographs are in time order, but appear from last to first, as the inspector finds them.
// `among` is all of the case's chains, since a food has one name throughout.
pub view Evidence(chain: Chain, among: [Chain]) {
  <ol
    id="chain-{chain.trace.name}"
    class="chain trace-{chain.trace.name}"
    aria-label="The trail of {chain.trace.label}"
  >
    if chain.links.first() is some(link) {
      <Exhibit thing={link.from} among={among} steps_back={chain.links.size}>
        <b class="trace">{chain.trace.label}</b>" It began here."
      </Exhibit>
    }
    for i, link in chain.links key link.entry {
      <Exhibit thing={link.to} among={among} steps_back={chain.links.size - 1 - i}>
        <time>{clock_text(link.time)}</time>" {testimony.touch_text(among, link)}"
      </Exhibit>
    }
  </ol>
}

view Exhibit(thing: Thing, among: [Chain], steps_back: Int, children: view()) {
  <li style.animation-delay="{steps_back * reveal_ms}ms">
    <svg class="string" viewBox="0 0 100 20" preserveAspectRatio="none" aria-hidden="true">
      <path d="M0 2q50 26 100 0"/>
    </svg>
    <figure>
      <svg class="art" viewBox="-66 -66 132 132" aria-hidden="true">
        <g class="glow"><ThingArt thing={thing}/></g>
      </svg>
      <figcaption>{testimony.thing_name(among, thing)}</figcaption>
    </figure>
    <p>children()</p>
  </li>
}
