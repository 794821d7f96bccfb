import ./fixtures { fox_deal }
import ./game { Game }

test "notes list a feature's answers and chats in order" {
  var game = Game.new(fox_deal([(:iris, :fez, :fair)])), page = Page()
  _ = game.ask(:iris, :open(:hat))
  _ = game.ask(:iris, :leading(:crown))
  _ = game.ask(:mabel, :leading(:crown))
  _ = game.ask(:dev, :open(:ride))
  _ = game.pass_evening()
  _ = game.ask(:dev, :open(:hat))
  feature_notes(edit page, game.notes(), :hat)
  feature_notes(edit page, game.notes(), :ride)
  feature_notes(edit page, game.notes(), :border)
  expect page.lines.join("\n").trim() == """
    HAT
      Mon  Iris   open: something with a tassel
      Mon  Iris   crown? No, a fez. It was two sizes too big.
      Mon  Mabel  crown? Yes. It had a price tag hanging off it.
      Mon  (Mabel talked to Dev about it.)
      Mon  (Dev talked to Mabel about it.)
      Tue  Dev    open: a crown

    RIDE
      Mon  Dev    open: can't remember

    BORDER
      You haven't asked.
    """
}
