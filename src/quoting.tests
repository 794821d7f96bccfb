import ./collectors { Strength }
import ./fixtures { fox_deal }
import ./game { Game }

test "a yes or a no can be quoted, but only from the one who gave it" {
  var game = Game.new(fox_deal([(:iris, :fez, :strong)]))
  _ = game.ask(:mabel, :leading(:crown))
  _ = game.ask(:iris, :leading(:crown))
  _ = game.pass_evening()

  expect find_quote(game.exchanges, :mabel, :hat)
    == Quote { collector: :mabel, detail: :crown, flourish: 1 }
  expect find_quote(game.exchanges, :iris, :hat)
    == Quote { collector: :iris, detail: :fez, flourish: 0 }
  expect find_quote(game.exchanges, :mabel, :ride) is none

  // Dev has caught the crown and its little extra, but hasn't said so.
  expect game.memory(:dev, :hat).detail == :crown and find_quote(game.exchanges, :dev, :hat) is none
}

test "an answer to an open question can't be quoted" {
  var game = Game.new(fox_deal([(:len, :fez, each(Strength.all))]))
  _ = game.ask(:len, :open(:hat))
  expect find_quote(game.exchanges, :len, :hat) is none
}
