// One playthrough, as lines in and lines out.
import ./briefing
import ./calendar { day_name, questions_per_day }
import ./collectors { Collector }
import ./commands { Command, Confusion }
import ./deal { Deal }
import ./game { Game, Question }
import ./notebook
import ./page { Page }
import ./sticker { Feature }
import ./voices

pub type Session { game: Game, pub readonly is_over: Bool = false }

pub fn Session.new(take deal: Deal) -> Session { Session { game: Game.new(deal) } }

pub fn Session.opening(self, case_number: Int) -> Page {
  var page = Page()
  briefing.opening(edit page, @game.deal, case_number)
  @prompt(edit page)
  page
}

pub fn Session.respond(edit self, line: Str) -> Page {
  var page = Page()
  @obey(edit page, commands.parse(line)) catch confusion { page.paragraph(explanation(confusion)) }
  if not @is_over { @prompt(edit page) }
  page
}

fn Session.obey(edit self, edit page: Page, command: Command) {
  match command {
    :ask(collector, question) => @interview(edit page, collector, question)
    :notes => notebook.all_notes(edit page, @game)
    :people => briefing.people(edit page, @game.deal)
    :options => briefing.options(edit page)
    :quit => {
      page.paragraph("You give up the story, and the envelope stays sealed.")
      @is_over = true
    }
    :nothing => {}
    else => briefing.help(edit page)
  }
}

fn explanation(confusion: Confusion) -> Text {
  match confusion {
    :unknown_word(word) =>
      "\"{word}\" isn't a word that this game knows. Try \"options\" or \"help\"."
    :no_collector => "Ask whom? Start with a name: Mabel, Dev, Iris, Len or Otto."
    :several_collectors => "You can only interview one person at a time."
    :no_topic => "About what? Add a feature, such as \"hat\", or a detail, such as \"crown\"."
    :several_topics => "One thing at a time, please."
  }
}

fn Session.questions_left_today(self) -> Int {
  questions_per_day - @game.exchanges.count(exchange => exchange.day == @game.day)
}

fn Session.prompt(self, edit page: Page) {
  left = @questions_left_today().with_noun("question", "questions")
  page.paragraph("[{day_name(@game.day)}: {left} left today]")
}

fn Session.interview(edit self, edit page: Page, collector: Collector, question: Question) {
  answer = @game.ask(collector, question)
  page.gap()
  page.item("You:".pad_end(7), "\"{voices.question_text(question)}\"")
  page.item("{collector.first_name}:".pad_end(7), "\"{voices.reply(collector, answer)}\"")
  if @questions_left_today() == 0 { @end_day(edit page) }
}

fn Session.end_day(edit self, edit page: Page) {
  page.heading("{day_name(@game.day)} evening")
  if @game.is_last_day() {
    page.line("The magazine is going to press.")
    @is_over = true
    return
  }

  for meeting in @game.pass_evening() {
    host = meeting.host.first_name
    guest = meeting.guest.first_name
    page.item(
      "",
      """
        {host} has {guest} over. {host} talks about the {@last_topic(meeting.host).name}, and
        {guest} about the {@last_topic(meeting.guest).name}.
        """,
    )
  }
}

fn Session.last_topic(self, speaker: Collector) -> Feature {
  latest = @game.conversations.last_where(conversation => conversation.speaker == speaker)
    else panic("both people speak at a meeting")
  latest.told.detail.feature
}
