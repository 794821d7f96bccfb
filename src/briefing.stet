// The screens that explain the job.
import ./collectors { Collector }
import ./deal { Leads }
import ./fee
import ./page { Page }
import ./sticker { Feature }
import ./voices

pub fn opening(edit page: Page, leads: Leads, case_number: Int) {
  page.heading("THE STICKER NOBODY HAD: case {case_number}")
  page.paragraph("""
    In 1974, every child collected Animals on the Move, and every album has the same gap: number
    114. Five people say that they glimpsed it. Now a printer's proof has turned up in a sealed
    envelope, and Gum & Paste magazine wants your description before it's opened.
    """)
  page.paragraph("""
    "You have until Thursday night," says your editor. "And a reader swears that it had
    {leads.rumor.phrase} on it. That would make a lovely cover, if anybody should mention it."
    """)
  people(edit page, leads)
  options(edit page)
  page.gap()
  question_help(edit page)
  page.item(
    "  quote         ",
    """
      print a vivid reply, as in "quote mabel hat". A quote with the rumored detail gets the cover,
      which pays {fee.pounds_for_cover} pounds
      """,
  )
  page.item("  file          ", "write your description, and see the real sticker")
  page.item("  help          ", "the other commands, and some advice")
}

pub fn people(edit page: Page, leads: Leads) {
  page.paragraph("The collectors:")
  for collector in Collector.all {
    page.item("  * ", voices.introduction(collector, leads.best_seen[Int(collector)]))
  }
}

pub fn options(edit page: Page) {
  page.paragraph("Each sticker in the album has one of each of these:")
  for feature in Feature.all { page.item("  {feature.name.pad_end(10)}", choices(feature)) }
}

pub fn choices(feature: Feature) -> Text { feature.details().map(detail => detail.name).join(", ") }

pub fn help(edit page: Page) {
  page.gap()
  question_help(edit page)
  page.item("  dev           ", "put your last question to Dev, as does \"And Dev?\"")
  page.item("  quote         ", "print a vivid reply, as in \"quote mabel hat\"")
  page.item("  unquote hat   ", "drop the quote for a feature")
  page.item("  quotes        ", "the quotes that you've chosen")
  page.item("  file          ", "write your description, or start it with \"file fox fez\"")
  page.item("  notes         ", "all that you've heard so far")
  page.item("  people        ", "who the collectors are")
  page.item("  options       ", "what a sticker can show")
  page.item("  quit          ", "give up the story")
  page.paragraph("""
    You can ask in a sentence, as in "Len, what was it riding?" Any question that names a detail
    is a leading one, so it's refused if it also has the word "what", "which" or "anything". One
    that would suggest a border is refused if it has "behind", "by", "in", "on", "over", "under" or
    "with", unless it also says "border", "edge" or "frame". A line that's refused or isn't
    understood costs nothing.
    """)
  page.paragraph("""
    A name alone costs a question, like any other. It may have "and", "ask", "please", "you", "what"
    and "about" with it, and no other word. So "What about Dev?" works too, but only if your last
    question was an open one.
    """)
  page.paragraph("""
    At a "Which" prompt, type just the detail. It's refused if the line has a question mark, "what",
    "which" or "n't".
    """)
  page.paragraph("""
    A leading question may jog a weak memory, or replace it for good, and both sound the same. So
    a "no" tells you more than a "yes". Some people were also wrong to begin with, and in the
    evenings they all compare notes.
    """)
  page.paragraph("""
    Listen for the little extras in a vivid reply. If two people give the same one, either it's
    real or it has been passed around.
    """)
  page.paragraph("""
    You can print one quote for each feature. Choose your quotes before the description is complete,
    since it's filed at once. A quote is cut, and counts for nothing, if you file a different detail.
    """)
  page.paragraph("""
    You earn {fee.pounds_per_right_feature} pounds for each right feature and
    {fee.pounds_per_real_quote} for each real quote, and lose {fee.pounds_lost_per_made_up_quote}
    for each made-up one. A quote is real only if it goes back to somebody's real glimpse. If a
    printed quote has the rumored detail, you get the cover and {fee.pounds_for_cover} more, true or
    not.
    """)
}

fn question_help(edit page: Page) {
  page.item("  mabel hat     ", "an open question: a thin answer, but it does no harm")
  page.item("  mabel crown   ", "a leading question: a vivid answer, but whose memory is it?")
}
