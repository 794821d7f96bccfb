// The five people who glimpsed the sticker, and how readily their memories give way.

pub type Temper = eager | steady | stubborn

// A faint memory yields nothing to an open question. A hazy or a fair one yields its gist, so the
// player can't tell those two apart.
pub type Strength = faint | hazy | fair | strong

pub table Collector | first_name: Str | temper: Temper {
  mabel             | "Mabel"         | :eager
  dev               | "Dev"           | :steady
  iris              | "Iris"          | :stubborn
  len               | "Len"           | :eager
  otto              | "Otto"          | :steady
}

// Whether a memory is lost when somebody puts forward a different detail.
pub table gives_way(temper: Temper, strength: Strength) -> Bool {
  _                 | :faint => true
  :eager or :steady | :hazy  => true
  :eager            | :fair  => true
  _                 | _      => false
}
