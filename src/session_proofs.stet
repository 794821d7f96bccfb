// The game never calls these functions. They're only here to be proved: each one plays two sessions
// side by side, which a claim about a single call can't do.
part of session

// The opening screen is the same for any two cases that have the same leads.
pub fn opening_keeps_secrets(one: Deal, other: Deal, case_number: Int) -> Bool {
  claim result

  if one.leads() != other.leads() { return true }
  (first, second) = (Session.new(one), Session.new(other))

  // Nothing has been asked yet, so the leads are all that the screen has to go on.
  prove first.game.notes() == second.game.notes()
  prove first.game.deal.leads() == second.game.deal.leads()
  first.opening(case_number).lines == second.opening(case_number).lines
}

// Two lines that are read as the same command, or are refused for the same reason, print the same
// and leave the same session, whether or not one of them is in the short form.
pub fn short_form_is_the_same(session: Session, line: Str, full_line: Str) -> ProofOnly<Bool> {
  claim result

  if session.reading(line) != session.reading(full_line) { return proof_only(true) }

  var one = copy session, other = copy session
  (page, other_page) = (one.respond(line), other.respond(full_line))
  proof_only(page.lines == other_page.lines and identical(one, other))
}

fn Session.reading(self, line: Str) -> (Command?, Refusal?) {
  command = commands.parse(line, @game.last_question(), @is_filing()) catch refusal {
    return (none, refusal)
  }

  (command, none)
}

// If the player knows the same in two sessions, a refusal prints the same in both.
pub fn refusals_keep_secrets(one: Session, other: Session, refusal: Refusal) -> ProofOnly<Bool> {
  claim result

  var page = Page(), other_page = Page()
  one.refuse(edit page, refusal)
  other.refuse(edit other_page, refusal)
  proof_only(if look_alike(one, other) { page.lines == other_page.lines })
}

// If a command leaves the player knowing the same in two sessions, it prints the same in both,
// unless it files the description. This stops short of `respond`, and trusts `Leads` and `Notes` to
// hold no secret. secrets.tests covers both.
pub fn commands_keep_secrets(
  edit one: Session,
  edit other: Session,
  command: Command,
) -> ProofOnly<Bool> {
  claim result

  // A line about quotes tells the player nothing new, so it can't tell two sessions apart.
  claim if look_alike(old one, old other) and command is :quote(_, _) | :unquote(_) | :quotes {
    look_alike(one, other)
  }

  spec were_alike = look_alike(one, other)
  var page = Page(), other_page = Page()
  one.obey(edit page, command)
  other.obey(edit other_page, command)

  spec is_filed = one.is_over() and command is :file(_) | :details(_)
  spec is_kept = if were_alike and look_alike(one, other) and not is_filed {
    page.lines == other_page.lines
  }

  prove if command is :nothing | :help | :notes | :people | :options | :quit { is_kept }
  prove if command is :quote(_, _) | :unquote(_) | :quotes { is_kept }
  prove if command is :file(_) { is_kept }
  prove if command is :details(_) { is_kept }
  prove if command is :ask(_, _) and (old one).questions_left_today() == 0 { is_kept }

  // A question that doesn't end the day comes first, which leaves only the evening to prove.
  prove if command is :ask(_, _) and (old one).questions_left_today() > 1 { is_kept }
  prove if command is :ask(_, _) { is_kept }
  proof_only(is_kept)
}

// Whether the player has been told just the same in both sessions, and has the same draft and
// quotes.
spec fn look_alike(one: Session, other: Session) -> Bool {
  (a, b) = (one.game, other.game)
  one.phase == other.phase
    and one.quotes == other.quotes
    and a.deal.leads() == b.deal.leads()
    and a.notes() == b.notes()
    and a.is_last_day() == b.is_last_day()
    and a.deal.evenings[..a.day] == b.deal.evenings[..b.day]
}
