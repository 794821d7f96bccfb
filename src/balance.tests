// Plays many cases with simple strategies, to check that how you ask matters. The players use only
// what a person would be told.
import random
import ./calendar { days, questions_per_day }
import ./collectors { Collector }
import ./deal { Deal }
import ./game { Game, Question }
import ./sticker { Detail, Feature }

type Style =
  | credulous  // suggests details, and believes a "yes"
  | open_only
  | skeptical  // suggests something unlikely to all but the eager, to hear it corrected

// How strongly the answers so far point to a detail.
fn support(game: Game, style: Style, detail: Detail) -> Int {
  game.exchanges.sum(exchange => match exchange.answer {
    :gist(gist) if gist == detail.gist => 2
    :named(given) | :corrected(given, _) if given == detail => 3
    :agreed(given, _) if given == detail and style == :credulous => 3
    else => 0
  })
}

fn best_guess(game: Game, style: Style, feature: Feature) -> Detail {
  feature.details().max_by(detail => support(game, style, detail)) else panic("it has details")
}

fn worst_guess(game: Game, style: Style, feature: Feature) -> Detail {
  feature.details().min_by(detail => support(game, style, detail)) else panic("it has details")
}

// How far the best guess is ahead of the next.
fn confidence(game: Game, style: Style, feature: Feature) -> Int {
  ranked = feature.details().map(detail => support(game, style, detail)).sorted()
  ranked[5] - ranked[4]
}

// Starts with what each collector saw best, and then asks somebody new about the most doubtful
// feature.
fn next_subject(game: Game, style: Style) -> (Collector, Feature) {
  asked = game.exchanges.map(exchange => (exchange.collector, exchange.question.feature()))
  Collector.all
      .flat_map(collector => Feature.all.map(feature => (collector, feature)))
      .filter(subject => not asked.has(subject))
      .min_by(
        ((collector, feature)) => (
          game.deal.witnesses[Int(collector)].best_seen != feature,
          confidence(game, style, feature),
          style == :skeptical and collector.temper == :eager,
        )
      )
    else panic("there are more subjects than questions")
}

fn next_question(
  game: Game,
  style: Style,
  collector: Collector,
  feature: Feature,
  edit rng: random.Rng,
) -> Question {
  match style {
    :credulous => :leading(feature.random_detail(edit rng))
    :skeptical if collector.temper != :eager => :leading(worst_guess(game, style, feature))
    :skeptical | :open_only => :open(feature)
  }
}

data Totals { right: Int = 0, planted: Int = 0 }

const case_count = 200

fn play_cases(style: Style) -> Totals {
  var totals = Totals {}, rng = random.new(1)
  for seed in 0..case_count {
    var game = Game.new(Deal.new(seed))
    for day in 0..days {
      if day > 0 { _ = game.pass_evening() }
      for _ in 0..questions_per_day {
        (collector, feature) = next_subject(game, style)
        _ = game.ask(collector, next_question(game, style, collector, feature, edit rng))
      }
    }

    for feature in Feature.all {
      if game.deal.sticker.shows(best_guess(game, style, feature)) { totals.right += 1 }
      totals.planted += Collector.all.count(
        each => game.trail(each, feature).origin is :question(_)
      )
    }
  }

  totals
}

test "how you ask matters" {
  credulous = play_cases(:credulous)
  open_only = play_cases(:open_only)
  skeptical = play_cases(:skeptical)

  // Leading questions pay if they're used with care, and backfire if they aren't.
  expect credulous.right < open_only.right < skeptical.right
  expect open_only.planted == 0 and 0 < skeptical.planted < credulous.planted

  // A simple method gets most of the sticker, and leaves room for a better one.
  expect 4 * case_count < skeptical.right < 11 * case_count / 2
}
