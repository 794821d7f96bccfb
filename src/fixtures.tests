import ./collectors { Collector, Strength }
import ./deal { Deal, Meeting, Recollection, Witness }
import ./sticker { Detail, Sticker, by_feature }

pub fn fox_sticker() -> Sticker {
  Sticker.of([:fox, :fez, :banjo, :canoe, :moon, :rope]) else panic("it has all six")
}

// A case about `fox_sticker`. Everybody has a faint, true memory of everything, apart from the
// given ones, and saw the hat best. One pair meets each evening: Mabel and Dev, then Dev and Len,
// then Iris and Otto.
pub fn fox_deal(memories: [(Collector, Detail, Strength)] = []) -> Deal {
  recollections = by_feature(feature => {
    Recollection { detail: fox_sticker().detail(feature), strength: :faint }
  })

  var witnesses = [Witness { recollections, best_seen: :hat }; 5]
  for (collector, detail, strength) in memories {
    witnesses[Int(collector)].recollections[Int(detail.feature)] = Recollection { detail, strength }
  }

  Deal {
    sticker: fox_sticker(),
    flourishes: [0; 6],
    witnesses,
    evenings: [
      [Meeting { host: :mabel, guest: :dev }],
      [Meeting { host: :dev, guest: :len }],
      [Meeting { host: :iris, guest: :otto }],
    ],
    rumor: :crown,
  }
}
