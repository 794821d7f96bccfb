import ./fixtures { fox_deal }
import ./game { Game }
import ./quoting { find_quote }

test "notes list a feature's answers and chats in order" {
  var game = Game.new(fox_deal([(:iris, :fez, :fair)])), page = Page()
  _ = game.ask(:iris, :open(:hat))
  _ = game.ask(:iris, :leading(:crown))
  _ = game.ask(:mabel, :leading(:crown))
  _ = game.ask(:dev, :open(:ride))
  _ = game.pass_evening()
  _ = game.ask(:dev, :open(:hat))
  feature_notes(edit page, game.notes(), Quotes(), :hat)
  feature_notes(edit page, game.notes(), Quotes(), :ride)
  feature_notes(edit page, game.notes(), Quotes(), :border)
  expect page.lines.join("\n").trim() == """
    HAT
      Mon  Iris   open: something with a tassel
      Mon  Iris   crown? No, a fez. It was two sizes too big.
      Mon  Mabel  crown? Yes. It had a price tag hanging off it.
      Mon  (Mabel talked to Dev about it.)
      Mon  (Dev talked to Mabel about it.)
      Tue  Dev    open: a crown

    RIDE
      Mon  Dev    open: can't remember

    BORDER
      You haven't asked.
    """
}

test "a feature's notes end with its quote" {
  var game = Game.new(fox_deal()), quotes = Quotes(), page = Page()
  _ = game.ask(:mabel, :leading(:crown))
  quotes.choose(find_quote(game.exchanges, :mabel, :hat) else panic("she gave a vivid reply"))
  _ = game.pass_evening()
  feature_notes(edit page, game.notes(), quotes, :hat)
  feature_notes(edit page, game.notes(), quotes, :ride)
  expect page.lines.join("\n").trim() == """
    HAT
      Mon  Mabel  crown? Yes. It had a price tag hanging off it.
      Mon  (Mabel talked to Dev about it.)
      Mon  (Dev talked to Mabel about it.)
      Quoting Mabel on the crown: "It had a price tag hanging off it."

    RIDE
      You haven't asked.
    """
}
