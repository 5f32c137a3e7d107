// Pins how all five nights play, for cooks who make random moves from fixed seeds. A digest or a
// figure here changes only if the same moves give a different night, or a case is worded otherwise.
import codec
import random
import sha256
import ./rules/cases { Case }
import ./rules/history { lanes }
import ./rules/ledger { Ledger }
import ./rules/moves { is_allowed, spots }
import ./rules/nights { Night }
import ./rules/service { Service }
import ./rules/traces { Traces }
import ./testimony
import ./words

// `findings` has every returned plate and failed swab, repeats included, in the order they came.
type Played { service: Service, findings: List<Case> }

fn play_at_random(night: Night, seed: Int) -> Played {
  var service = Service(night, seed), findings = List<Case>(), rng = random.new(seed)
  while not service.is_over() {
    // The sink and the bin are mostly left out, so that dishes get finished.
    is_tidy = rng.below(8) == 0
    places = spots(service.kitchen).filter(spot => is_tidy or spot is not :sink | :bin)
    if rng.choice(places) is some(from)
        and rng.choice(places.filter(to => is_allowed(service.kitchen, from, to))) is some(to) {
      _ = service.drag(from, to)
    }

    opened = service.files.size
    for ticket in copy service.kitchen.rail { _ = service.serve(ticket.number) }
    service.tick()
    for file in service.files[opened..] { findings.push(file.case) }
    for file in service.files {
      if file.found_again.has(service.now()) {
        findings.push(repeat_of(file.case, service.kitchen.ledger))
      }
    }
  }

  Played { service, findings }
}

// The finding that has just repeated an earlier case. A file keeps only its time, so what was
// swabbed and what was blamed come from that case, and a repeat in the wrong file changes the
// digest.
fn repeat_of(earlier: Case, ledger: Ledger) -> Case {
  var banned = Traces {}
  for chain in earlier.chains(ledger) { banned = banned.union(Traces.only(chain.trace)) }
  Case { ..earlier, banned, time: ledger.now, count: ledger.entries.size }
}

// Each order and its verdict, each swab, the words of each finding, and how much each lane of the
// chart holds.
fn transcript(played: Played) -> Text {
  service = played.service
  var lines = List<Text>()
  for outcome in service.outcomes {
    order = outcome.ticket.order
    forbidden = words.traces_text(order.forbids.list())
    lines.push("{outcome.time} {order.dish.label} {forbidden} {outcome.verdict.name}")
  }

  for swab in service.inspector.swabs {
    lines.push("{swab.time} {words.spot_name(swab.spot)} {swab.is_clean}")
  }

  for case in played.findings {
    chains = case.chains(service.kitchen.ledger)
    lines.push("{testimony.question(chains)} {testimony.finding(case, chains)}")
    for link in chains.flat_map(chain => chain.links) {
      lines.push("{link.time} {testimony.touch_text(chains, link)}")
    }
  }

  for lane in lanes(service) {
    lines.push("{lane.stains.size} {lane.symbols.size + lane.marks.size}")
  }

  lines.join("\n")
}

fn digest(night: Night) -> Text {
  nights = [1, 2, 3].map(seed => transcript(play_at_random(night, seed)))
  codec.hex(sha256.sha256(nights.join("\n"))).first_bytes(12)
}

test "three random cooks get the pinned orders, verdicts, swabs and findings on each night" {
  expect digest(:training) == "4b7eb5b2a689"
  expect digest(:tuesday) == "1c9304b438b4"
  expect digest(:friday) == "9278cd310626"
  expect digest(:saturday) == "5b58c76e479a"
  expect digest(:sunday) == "d4805935cfa2"
}

test "a fourth gets the pinned count of failed swabs on each night, and the pinned balance" {
  tallies = Night.all.map(night => play_at_random(night, 4).service.tally())
  expect tallies.map(tally => (tally.failed_swabs, tally.balance()))
    == [(7, -14), (10, -38), (9, -74), (9, -88), (9, -81)]
}
