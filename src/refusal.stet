// Every reason to refuse a line, and what the player is told.
import ./collectors { Collector }
import ./sticker { Detail, Feature }
import ./voices

// A question can't be taken back, so a line is refused whenever its meaning is in doubt.
pub type Refusal =
  | unknown_word(Text)
  | misplaced_command(Text)
  | no_collector
  | several_collectors
  | no_topic
  | several_topics
  | doubtful(Doubt, Collector, Detail)  // a leading question that may not be meant as one
  | no_time
  | unclear_quote
  | nothing_quotable(Collector, Feature)
  | not_an_answer

pub type Doubt =
  | mentioned  // the line names the detail, but may not mean to suggest it
  | repeated   // the same, where it's the last question that names it
  | elsewhere  // the detail may not be meant as the border

pub fn Refusal.explanation(self) -> Text {
  match self {
    :unknown_word(word) =>
      "\"{word}\" isn't a word that this game knows. Try \"options\" or \"help\"."
    :misplaced_command(word) => "Type \"{word}\" on a line of its own."
    :no_collector => "Ask whom? Start with a name: Mabel, Dev, Iris, Len or Otto."
    :several_collectors => "You can only interview one person at a time."
    :no_topic => "About what? Add a feature, such as \"hat\", or a detail, such as \"crown\"."
    :several_topics => "One thing at a time, please."
    :doubtful(:mentioned, collector, detail) => leading_warning(collector, detail)
    :doubtful(:repeated, collector, detail) => """
      Your last question was "{voices.question_text(:leading(detail))}"
      {leading_warning(collector, detail)}
      """
    :doubtful(:elsewhere, collector, detail) => """
      That would suggest a border of {detail.name}.
      Type "{collector.name} {detail.name}" if you mean that.
      """
    :no_time => "There's no time to ask anybody."
    :unclear_quote => `Try "quote mabel hat" or "unquote hat".`
    :nothing_quotable(collector, feature) =>
      "{collector.first_name} has said nothing quotable about the {feature.name}."
    :not_an_answer => "To ask, name a collector. To answer, type just the detail."
  }
}

fn leading_warning(collector: Collector, detail: Detail) -> Text {
  """
    That names the {detail.name}, so it would be a leading question.
    Type "{collector.name} {detail.name}" to suggest it, or ask without naming it.
    """
}
