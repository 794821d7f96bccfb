// The five people who glimpsed the sticker, and how readily their memories give way.

pub type Temper = eager | steady | stubborn

// An open question gets nothing from a faint or a hazy memory, the gist of a fair one, and the
// detail itself from a strong one.
pub type Strength = faint | hazy | fair | strong

pub table Collector | first_name: Str | temper: Temper {
  mabel             | "Mabel"         | :eager
  dev               | "Dev"           | :steady
  iris              | "Iris"          | :stubborn
  len               | "Len"           | :eager
  otto              | "Otto"          | :steady
}

// Makes an array that's indexed by `Int(collector)`.
pub fn by_collector<T>(make: fn(Collector) -> T) -> [T; 5] {
  [make(:mabel), make(:dev), make(:iris), make(:len), make(:otto)]
}

// Whether a memory is lost when somebody puts forward a different detail.
pub table gives_way(temper: Temper, strength: Strength) -> Bool {
  _                 | :faint => true
  :eager or :steady | :hazy  => true
  :eager            | :fair  => true
  _                 | _      => false
}
