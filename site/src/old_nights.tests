// The four nights that came before Sunday play just as they did.
import codec
import random
import sha256
import ./rules/cases { Case }
import ./rules/history { lanes }
import ./rules/moves { is_allowed, spots }
import ./rules/nights { Night }
import ./rules/service { Service }
import ./rules/traces { Traces }
import ./testimony
import ./words

// In `cases`, each repeat is written out as the case that it once would have opened.
type Played { service: Service, cases: List<Case> }

fn play_at_random(night: Night, seed: Int) -> Played {
  var service = Service(night, seed), cases = List<Case>(), rng = random.new(seed)
  while not service.is_over() {
    // The sink and the bin are mostly left out, so that dishes get finished.
    is_tidy = rng.below(8) == 0
    places = spots(service.kitchen).filter(spot => is_tidy or spot is not :sink | :bin)
    if rng.choice(places) is some(from)
        and rng.choice(places.filter(to => is_allowed(service.kitchen, from, to))) is some(to) {
      _ = service.drag(from, to)
    }

    opened = service.files.size
    for ticket in copy service.kitchen.rail { _ = service.serve(ticket.number) }
    service.tick()
    for file in service.files[opened..] { cases.push(file.case) }
    for file in service.files {
      if file.found_again.has(service.now()) { cases.push(written_out(service, file.case)) }
    }
  }

  Played { service, cases }
}

// It takes what was swabbed and what was blamed from the earlier case, so the digests check both.
fn written_out(service: Service, earlier: Case) -> Case {
  ledger = service.kitchen.ledger
  var banned = Traces {}
  for chain in earlier.chains(ledger) { banned = banned.union(Traces.only(chain.trace)) }
  Case { ..earlier, banned, time: ledger.now, count: ledger.entries.size }
}

fn transcript(played: Played) -> Text {
  service = played.service
  var lines = List<Text>()
  for outcome in service.outcomes {
    order = outcome.ticket.order
    forbidden = words.traces_text(order.forbids.list())
    lines.push("{outcome.time} {order.dish.label} {forbidden} {outcome.verdict.name}")
  }

  for swab in service.inspector.swabs {
    lines.push("{swab.time} {words.spot_name(swab.spot)} {swab.is_clean}")
  }

  for case in played.cases {
    chains = case.chains(service.kitchen.ledger)
    lines.push("{testimony.question(chains)} {testimony.finding(case, chains)}")
    for link in chains.flat_map(chain => chain.links) {
      lines.push("{link.time} {testimony.touch_text(chains, link)}")
    }
  }

  for lane in lanes(service) {
    lines.push("{lane.stains.size} {lane.symbols.size + lane.marks.size}")
  }

  lines.join("\n")
}

fn digest(night: Night) -> Text {
  nights = [1, 2, 3].map(seed => transcript(play_at_random(night, seed)))
  codec.hex(sha256.sha256(nights.join("\n"))).first_bytes(12)
}

// These digests were taken before there was an apprentice.
test "random cooks get the same orders, verdicts, swabs and cases as they always did" {
  expect Night.all[..4].map(night => digest(night)).join(" ")
    == "4b7eb5b2a689 1c9304b438b4 9278cd310626 5b58c76e479a"
}

// These were taken while every failed swab still opened a case.
test "they get the same Sundays, and the same tallies and scores on every night" {
  expect digest(:sunday) == "d4805935cfa2"
  tallies = Night.all.map(night => play_at_random(night, 4).service.tally())
  expect tallies.map(tally => (tally.failed_swabs, tally.balance()))
    == [(7, -14), (10, -38), (9, -74), (9, -88), (9, -81)]
}
