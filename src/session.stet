// One playthrough, as lines in and lines out.
part session_proofs

import ./briefing
import ./calendar { day_name, questions_per_day }
import ./collectors { Collector }
import ./commands { Command }
import ./deal { Deal }
import ./draft { Draft }
import ./envelope
import ./game { Game, Notes, Question }
import ./gossip
import ./notebook
import ./page { Page }
import ./quoting { Quotes, find_quote, quoting_line }
import ./refusal { Refusal }
import ./sticker { Detail, Feature }
import ./voices

type Phase = interviewing | filing(Draft) | over

pub type Session { game: Game, phase: Phase = :interviewing, quotes: Quotes = Quotes() }
  // Whatever the player types, the sticker in the envelope is the one that was dealt.
  claim every method { identical(@game.deal, old @game.deal) }

  // Every quote is something that its collector really said to the player.
  claim @quotes.were_said(@game.exchanges)

  // Each past day had exactly four questions, and today has had no more.
  claim @game.asked_today() <= 4 and @game.exchanges.size == 4 * @game.day + @game.asked_today()

pub fn Session.new(take deal: Deal) -> Session {
  claim identical(result.game, Game.new(old deal))

  Session { game: Game.new(deal) }
}

pub fn Session.is_over(self) -> Bool { @phase is :over }

fn Session.is_filing(self) -> Bool { @phase is :filing(_) }

pub fn Session.opening(self, case_number: Int) -> Page {
  var page = Page()
  briefing.opening(edit page, @game.deal.leads(), case_number)
  prompt(edit page, @phase, @questions_left_today(), @game.notes(), @quotes)
  page
}

pub fn Session.respond(edit self, line: Str) -> Page {
  spec last = (old @game).last_question()
  spec is_filing = (old self).is_filing()

  // A question is put just as it was read, if there's time. No other line touches the game.
  claim if commands.parse(line, last, is_filing) returns :ask(collector, question)
      and (old self).questions_left_today() != 0 {
    has_one_more(old @game, @game, collector, question)
  } else {
    identical(@game, old @game)
  }

  // Only a question that's really put changes which one is the last.
  claim if commands.parse(line, last, is_filing) returns :ask(_, question)
      and (old self).questions_left_today() != 0 {
    @game.last_question() == question
  } else {
    @game.last_question() == last
  }

  // An open question changes no memory, though the day's last brings on the evening's chats.
  claim if commands.parse(line, last, is_filing) returns :ask(_, :open(_))
      and (old @game).asked_today() != 3 {
    every collector: Collector, feature: Feature {
      @game.memory(collector, feature) == (old @game).memory(collector, feature)
    }
  }

  // Only a line that chooses or drops a feature's quote changes it. A new one is from the person
  // who was named.
  claim every feature: Feature {
    if commands.parse(line, last, is_filing) returns :quote(collector, named) and named == feature {
      @quotes.on(feature)
        == (find_quote(@game.exchanges, collector, feature) else (old @quotes).on(feature))
    } else if commands.parse(line, last, is_filing) returns :unquote(named) and named == feature {
      @quotes.on(feature) is none
    } else {
      @quotes.on(feature) == (old @quotes).on(feature)
    }
  }

  // A line that isn't understood, or is refused, changes nothing at all.
  claim if commands.parse(line, last, is_filing) returns command {
    if (old self).refuses(command) { identical(self, old self) }
  } else {
    identical(self, old self)
  }

  var page = Page()
  @obey(edit page, commands.parse(line, @game.last_question(), @is_filing())) catch refusal {
    @refuse(edit page, refusal)
  }

  prompt(edit page, @phase, @questions_left_today(), @game.notes(), @quotes)
  page
}

spec fn Session.refuses(self, command: Command) -> Bool {
  match command {
    :ask(_, _) => @questions_left_today() == 0
    :details(_) => not @is_filing()
    :quote(collector, feature) => find_quote(@game.exchanges, collector, feature) is none
    else => false
  }
}

// Whether the record has gained just that question, dated the day on which it was asked.
spec fn has_one_more(before: Game, after: Game, collector: Collector, question: Question) -> Bool {
  latest = after.exchanges.last() else return false
  after.exchanges == before.exchanges + [latest]
    and (latest.day, latest.collector, latest.question) == (before.day, collector, question)
}

fn Session.obey(edit self, edit page: Page, command: Command) {
  match command {
    :ask(_, _) if @questions_left_today() == 0 => @refuse(edit page, :no_time)
    :ask(collector, question) => @interview(edit page, collector, question)
    :file(details) => @add_to_draft(edit page, details)
    :details(details) if @is_filing() => @add_to_draft(edit page, details)
    :details(_) => @refuse(edit page, :no_collector)
    :quote(collector, feature) => @quote(edit page, collector, feature)
    :unquote(feature) => {
      @quotes.remove(feature)
      page.paragraph("No quote for the {feature.name}.")
    }
    :quotes => notebook.list_quotes(edit page, @quotes)
    :notes => notebook.all_notes(edit page, @game.notes(), @quotes)
    :people => briefing.people(edit page, @game.deal.leads())
    :options => briefing.options(edit page)
    :quit => {
      page.paragraph("You give up the story, and the envelope stays sealed.")
      @phase = :over
    }
    :help => briefing.help(edit page)
    :nothing => {}
  }
}

fn Session.refuse(self, edit page: Page, refusal: Refusal) {
  // A doubt tells the player how to ask again, which is no use once they have no time. So that's
  // reported first.
  is_too_late = refusal is :doubtful(_, _, _) and @questions_left_today() == 0
  page.paragraph(if is_too_late { Refusal.no_time.explanation() } else { refusal.explanation() })
}

fn Session.questions_left_today(self) -> Int { questions_per_day - @game.asked_today() }

// This isn't handed the game, so that it can only show what the player has been told.
fn prompt(edit page: Page, phase: Phase, questions_left: Int, notes: Notes, quotes: Quotes) {
  match phase {
    :interviewing => {
      left = questions_left.with_noun("question", "questions")
      page.paragraph("[{day_name(notes.day)}: {left} left today]")
    }
    :filing(draft) => {
      feature = draft.wanted()
      notebook.feature_notes(edit page, notes, quotes, feature)
      if draft.summary() is some(summary) { page.paragraph(summary) }
      page.paragraph("[Which {feature.name}? {briefing.choices(feature)}]")
    }
    :over => {}
  }
}

fn Session.add_to_draft(edit self, edit page: Page, details: [Detail]) {
  earlier = if @phase is :filing(so_far) { so_far } else { Draft() }
  match earlier.adding(details) {
    :finished(filed) => {
      envelope.open(edit page, @game, filed, @quotes)
      @phase = :over
    }
    :unfinished(draft) => {
      if @phase is :interviewing {
        page.paragraph("You start to write. To tear it up and carry on, ask another question.")
      } else if earlier.notice(details) is some(notice) {
        page.paragraph(notice)
      }

      @phase = :filing(draft)
    }
  }
}

fn Session.quote(edit self, edit page: Page, collector: Collector, feature: Feature) {
  quote = find_quote(@game.exchanges, collector, feature) else {
    @refuse(edit page, :nothing_quotable(collector, feature))
    return
  }

  @quotes.choose(quote)
  page.paragraph(quoting_line(quote))
}

fn Session.interview(edit self, edit page: Page, collector: Collector, question: Question) {
  proved require @questions_left_today() > 0

  @phase = :interviewing
  answer = @game.ask(collector, question)
  page.gap()
  page.item("You:".pad_end(7), "\"{voices.question_text(question)}\"")
  page.item("{collector.first_name}:".pad_end(7), "\"{voices.reply(collector, answer)}\"")
  if @questions_left_today() == 0 { @end_day(edit page) }
}

fn Session.end_day(edit self, edit page: Page) {
  proved require @questions_left_today() == 0

  page.heading("{day_name(@game.day)} evening")
  if @game.is_last_day() {
    page.line("The magazine is going to press. It's time to write your description.")
    page.line("Choose any quotes before the description is complete.")
    @phase = :filing(Draft())
    return
  }

  meetings = @game.pass_evening()
  gossip.report(edit page, meetings, @game.notes().chats)
}
