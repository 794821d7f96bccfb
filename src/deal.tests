test "a seed always deals the same case" (seed: Int) { expect Deal.new(seed) == Deal.new(seed) }

test "somebody remembers each true detail strongly" (seed: Int) {
  deal = Deal.new(seed)
  for feature in Feature.all {
    truth = Recollection { detail: deal.sticker.detail(feature), strength: :strong }
    expect Collector.all.any(collector => deal.recollection(collector, feature) == truth)
  }
}

test "each collector remembers two features strongly, and one hardly at all" (seed: Int) {
  deal = Deal.new(seed)
  for witness in deal.witnesses {
    expect witness.recollections.count(each => each.strength == :strong) == 2
    expect witness.recollections.count(each => each.strength == :fair) == 2
    expect witness.recollections.count(each => each.strength == :faint) == 1
    expect witness.recollections[Int(witness.best_seen)].strength == :strong
    for index, each in witness.recollections { expect Int(each.detail.feature) == index }
  }
}

test "four different people meet on each evening but the last" (seed: Int) {
  deal = Deal.new(seed)
  expect deal.evenings.size == 3
  for meetings in deal.evenings {
    expect Set.of(meetings.map(each => each.host) + meetings.map(each => each.guest)).size == 4
  }
}

// A rumor that was always true would give a detail away, and one that never was would rule it out.
test "the rumor is true in about one case in four" {
  var true_rumors = 0
  for seed in 0..1000 {
    deal = Deal.new(seed)
    if deal.sticker.shows(deal.rumor) { true_rumors += 1 }
  }

  expect 200 < true_rumors < 300
}
