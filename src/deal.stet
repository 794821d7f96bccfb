// Everything that's left to chance is dealt here, before the first interview.
import random
import ./calendar
import ./collectors { Collector, Strength, by_collector }
import ./sticker { Detail, Feature, Sticker, by_feature }

// Each feature has six little extras, such as a dent in the hat, and this picks one of them. One is
// on the real sticker, which leaves a different one for each collector to imagine.
pub type Flourish = Int where 0 <= it < 6

// What a collector has carried since childhood, rightly or wrongly.
pub data Recollection { detail: Detail, strength: Strength }

pub data Witness {
  recollections: [Recollection; 6],  // by feature
  best_seen: Feature,                // one of their two strong features, which the player is told
} where every index in 0..6 { Int(recollections[index].detail.feature) == index }

pub data Meeting { host: Collector, guest: Collector }

pub data Deal {
  sticker: Sticker,
  flourishes: [Flourish; 6],  // the real ones, by feature
  witnesses: [Witness; 5],    // by collector
  evenings: List<List<Meeting>>,
  rumor: Detail,  // what the editor hopes to hear
}

// All that the player is told of a deal at the start.
pub data Leads {
  rumor: Detail,
  best_seen: [Feature; 5],  // by collector
}

// The percentages of memories that start out wrong, and of rumors that are true.
const strong_mistake_percent = 75
const dim_mistake_percent = 15
const true_rumor_percent = 25

pub fn Deal.new(seed: Int) -> Deal {
  // The case is fair: for each feature, somebody remembers the truth strongly.
  claim every feature: Feature {
    any witness in result.witnesses { is_sure_of_truth(witness, result.sticker, feature) }
  }

  // There are four days, with an evening between each and the next.
  claim result.evenings.size == 3

  var rng = random.new(seed)
  sticker = Sticker.random(edit rng)
  flourishes: [Flourish; 6] = by_feature(_ => rng.below(6))
  witnesses = deal_witnesses(sticker, edit rng)

  var evenings = List<List<Meeting>>()
  for _ in 1..calendar.days { evenings.push(deal_evening(edit rng)) }

  rumored = Feature.all[rng.below(6)]
  rumor = distort(sticker.detail(rumored), 100 - true_rumor_percent, edit rng)
  Deal { sticker, flourishes, witnesses, evenings, rumor }
}

pub fn Deal.leads(self) -> Leads {
  Leads { rumor: @rumor, best_seen: by_collector(each => @witnesses[Int(each)].best_seen) }
}

pub fn Deal.recollection(self, collector: Collector, feature: Feature) -> Recollection {
  claim result.detail.feature == feature

  @witnesses[Int(collector)].recollections[Int(feature)]
}

pub fn Deal.real_flourish(self, feature: Feature) -> Flourish { @flourishes[Int(feature)] }

// What a collector adds to a detail that they never saw.
pub fn Deal.imagined_flourish(self, collector: Collector, feature: Feature) -> Flourish {
  (@real_flourish(feature) + 1 + Int(collector)) % 6
}

// Nobody imagines the real flourish, or the same one as somebody else.
pub proof fn imagined_flourishes_differ(deal: Deal, feature: Feature, a: Collector, b: Collector) {
  claim deal.imagined_flourish(a, feature) != deal.real_flourish(feature)
  claim if a != b {
    deal.imagined_flourish(a, feature) != deal.imagined_flourish(b, feature)
  }
}

spec fn is_sure_of_truth(witness: Witness, sticker: Sticker, feature: Feature) -> Bool {
  recalled = witness.recollections[Int(feature)]
  recalled.detail == sticker.detail(feature) and recalled.strength == :strong
}

// The features and the collectors are lined up alternately, in a random order, and each collector
// is sure of the feature on either side. They're right about the one on their left, and the last
// is right about both, so every feature has a true witness. The other four are often mistaken.
fn deal_witnesses(sticker: Sticker, edit rng: random.Rng) -> [Witness; 5] {
  claim every feature: Feature {
    any witness in result { is_sure_of_truth(witness, sticker, feature) }
  }

  var features = copy Feature.all, places = [0, 1, 2, 3, 4]
  rng.shuffle(edit features)
  rng.shuffle(edit places)

  witnesses = by_collector(collector => {
    place = places[Int(collector)]
    mistake_percent = if place == 4 { 0 } else { strong_mistake_percent }
    deal_witness(sticker, features[place], features[place + 1], mistake_percent, edit rng)
  })

  // The shuffle loses no feature, so each one is on somebody's left or on the last one's right.
  prove every feature: Feature { features.has(feature) }

  witnesses
}

fn deal_witness(
  sticker: Sticker,
  left: Feature,
  right: Feature,
  right_mistake_percent: Int,
  edit rng: random.Rng,
) -> Witness {
  claim is_sure_of_truth(result, sticker, left)
  claim if right_mistake_percent == 0 { is_sure_of_truth(result, sticker, right) }

  var weak_strengths: List<Strength> = [:faint, :hazy, :fair, :fair]
  rng.shuffle(edit weak_strengths)

  recollections = by_feature(feature => {
    truth = sticker.detail(feature)
    if feature == left {
      Recollection { detail: truth, strength: :strong }
    } else if feature == right {
      Recollection { detail: distort(truth, right_mistake_percent, edit rng), strength: :strong }
    } else {
      strength = weak_strengths.pop() else panic("four features are weak")
      Recollection { detail: distort(truth, dim_mistake_percent, edit rng), strength }
    }
  })

  // allow(slow-guard): it only checks six items.
  Witness { recollections, best_seen: if rng.below(2) == 0 { left } else { right } }
}

// Returns a wrong detail `percent` times in 100, and otherwise the truth. The likeliest wrong one
// is the lookalike, which a gist can't rule out.
fn distort(truth: Detail, percent: Int, edit rng: random.Rng) -> Detail {
  if rng.below(100) >= percent { return truth }
  if rng.below(3) == 0 { return truth.lookalike() }
  rng.choice(truth.feature.details().filter(detail => detail != truth))
    else panic("each feature has other details")
}

// Two pairs meet, and the fifth collector stays at home.
fn deal_evening(edit rng: random.Rng) -> List<Meeting> {
  out = rng.sample(Collector.all, 4)
  [Meeting { host: out[0], guest: out[1] }, Meeting { host: out[2], guest: out[3] }]
}
