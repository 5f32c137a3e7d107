// The best result on each night, which is kept in the browser.
import json { Json }
import storage
import ../rules/grade { Tally }
import ../rules/nights { Night }

pub data Best { score: Int, fed: Int }
Best is Json

data Records { nights: Map<Text, Best> = Map() }
Records is Json

live saved = storage.slot("records", Records {})

pub fn best(night: Night) -> Best? { @saved.value.nights.get(night.name) }

pub fn submit(night: Night, tally: Tally) {
  result = Best { score: tally.score(), fed: tally.enjoyed }
  @saved.change(it => it.add(night, result))
}

// A tie on score goes to the cook who fed more guests.
fn Records.add(edit self, night: Night, latest: Best) {
  if @nights.get(night.name) is some(held)
      and (held.score, held.fed) >= (latest.score, latest.fed) {
    return
  }

  @nights[night.name] = latest
}

test "only a better result replaces a record" {
  var records = Records {}
  for (score, fed) in [(80, 9), (90, 5), (90, 6), (90, 4), (85, 20)] {
    records.add(:friday, Best { score, fed })
  }

  expect records.nights.values() == [Best { score: 90, fed: 6 }]
}
