// Puts the findings into words, for the screen and for printing.
import ./circles { Circle, Circles }
import ./findings { Findings, examine }
import ./meeting { Vote }
import ./plan { Plan }
import ./plan_text { named, result_heading, saved_form, write_line }
import ./version { Version }
import ./voting { members_taking_part }

pub type Tone = heading | plain | winner | warning | reassurance

pub data Paragraph { text: Text, tone: Tone = :plain, indent: Size = 2 }

pub spec fn says(paragraphs: [Paragraph], sentence: Str) -> Bool {
  any paragraph in paragraphs { paragraph.text == sentence }
}

// Returns nothing for a plan that has no versions.
pub fn report(plan: Plan) -> List<Paragraph> {
  // Nothing that was found is lost on the way to the page.
  claim if examine(plan.outline, plan.blocs) is some(found) {
    every upset in found.upsets { says(result, upset_sentence(plan, upset)) }
  }

  claim if examine(plan.outline, plan.blocs) is some(found) and plan.outline.lines.size > 1 {
    says(result, order_verdict(found).text)
  }

  claim if examine(plan.outline, plan.blocs) is some(found) and plan.outline.lines.size > 1 {
    found.winners_under_other_text.is_empty() or says(result, other_text_sentence(found))
  }

  claim if examine(plan.outline, plan.blocs) is some(found) {
    every circle in found.circles.listed { says(result, describe_circle(circle).text) }
  }

  claim if examine(plan.outline, plan.blocs) is some(found) {
    found.circles.left_out <= 0 or says(result, left_out_sentence(found.circles.left_out))
  }

  found = examine(plan.outline, plan.blocs) else return []
  joined([
    section(result_heading, result_paragraphs(plan, found)),
    section(agenda_heading(plan), agenda(plan, found.meeting.votes)),
    section("Each rival against the winner", found.challenges.map(vote => challenge(plan, vote))),
    section("Circular majorities", circle_paragraphs(found.circles)),
  ])
}

// The printed report begins with what was entered, so that a reader can check it, or open it.
pub fn printed(plan: Plan) -> Text {
  var output = saved_form(plan)
  paragraphs = report(plan)
  if not paragraphs.is_empty() { output.add("\n") }
  for paragraph in paragraphs { write_line(edit output, paragraph.indent, paragraph.text) }

  output
}

// A section with nothing to say is left out.
fn section(title: Str, paragraphs: [Paragraph]) -> List<Paragraph> {
  if paragraphs.is_empty() { return [] }
  [Paragraph { text: title, tone: :heading, indent: 0 }] + paragraphs
}

fn joined(sections: [List<Paragraph>]) -> List<Paragraph> {
  claim every part in sections {
    every paragraph in part { result.has(paragraph) }
  }

  var paragraphs = List<Paragraph>()
  for part in sections {
    if not part.is_empty() and not paragraphs.is_empty() {
      paragraphs.push(Paragraph { text: "", indent: 0 })
    }

    paragraphs.extend(part)
  }

  paragraphs
}

fn result_paragraphs(plan: Plan, found: Findings) -> List<Paragraph> {
  claim if not found.challenges.is_empty() { says(result, order_verdict(found).text) }
  claim if not found.challenges.is_empty() {
    found.winners_under_other_text.is_empty() or says(result, other_text_sentence(found))
  }

  claim if not found.challenges.is_empty() {
    every upset in found.upsets { says(result, upset_sentence(plan, upset)) }
  }

  winner = found.meeting.winner
  if found.challenges.is_empty() {
    return [Paragraph { text: "{named(plan, winner)} wins unopposed.", tone: :winner }]
  }

  var paragraphs: List<Paragraph> = [
    Paragraph { text: "{named(plan, winner)} wins.", tone: :winner },
  ]
  if members_taking_part(plan.blocs) == 0 {
    paragraphs.push(warning("Nobody is taking part, so every vote is a tie."))
  }

  paragraphs.push(order_verdict(found))
  if not found.winners_under_other_text.is_empty() {
    paragraphs.push(Paragraph { text: other_text_sentence(found) })
  }

  paragraphs.append(found.upsets.map(upset => warning(upset_sentence(plan, upset))))

  if not found.circles.listed.is_empty() {
    paragraphs.push(Paragraph { text: "Some majorities are circular, as listed below." })
  }

  paragraphs
}

fn upset_sentence(plan: Plan, upset: Vote) -> Text {
  "{named(plan, upset.proposed)} would beat {upset.standing} head to head: {upset.tally}."
}

fn order_verdict(found: Findings) -> Paragraph {
  claim result.text.starts_with("The order of voting decides") == (found.possible_winners.size > 1)

  if found.possible_winners.size > 1 {
    letters = any_of(found.possible_winners)
    return warning("The order of voting decides the result: {letters} could win.")
  }

  reason = if found.challenges.any(vote => vote.tally.is_tied()) {
    "is the standing text, and no rival beats it"
  } else {
    "beats every rival"
  }

  Paragraph {
    text: "The order of voting doesn't matter: {found.meeting.winner} {reason}.",
    tone: :reassurance,
  }
}

fn other_text_sentence(found: Findings) -> Text {
  "If another text were standing, {any_of(found.winners_under_other_text)} could win too."
}

fn agenda(plan: Plan, votes: [Vote]) -> List<Paragraph> {
  var paragraphs = List<Paragraph>()
  for at, vote in votes {
    number = "{at + 1}. "
    question = "Replace {named(plan, vote.standing)} with {named(plan, vote.proposed)}?"
    paragraphs.push(Paragraph { text: number + question })
    paragraphs.push(Paragraph { text: "{vote.tally}. {outcome(vote)}", indent: 2 + number.size })
  }

  paragraphs
}

fn outcome(vote: Vote) -> Text {
  if vote.tally.is_carried() {
    return "Carried, so {vote.proposed} replaces {vote.standing}."
  }

  "{if vote.tally.is_tied() { "Tied" } else { "Defeated" }}, so {vote.standing} stands."
}

fn challenge(plan: Plan, vote: Vote) -> Paragraph {
  rival = named(plan, vote.proposed)
  if vote.tally.is_carried() {
    return warning("{rival} beats {vote.standing}: {vote.tally}.")
  }

  verb = if vote.tally.is_tied() { "ties with" } else { "loses to" }
  Paragraph { text: "{rival} {verb} {vote.standing}: {vote.tally}." }
}

fn circle_paragraphs(circles: Circles) -> List<Paragraph> {
  claim every circle in circles.listed { says(result, describe_circle(circle).text) }
  claim circles.left_out <= 0 or says(result, left_out_sentence(circles.left_out))

  var paragraphs = circles.listed.map(describe_circle)
  if circles.left_out > 0 {
    paragraphs.push(Paragraph { text: left_out_sentence(circles.left_out) })
  }

  paragraphs
}

fn left_out_sentence(count: Int) -> Text {
  if count == 1 { return "There is 1 more circle of three." }
  "There are {count} more circles of three."
}

fn describe_circle(circle: Circle) -> Paragraph {
  steps = circle.map(step => {
    "{step.winner} beats {step.loser} by {step.tally.in_favor} to {step.tally.against}"
  })

  Paragraph { text: "{listed(steps, "and")}." }
}

fn agenda_heading(plan: Plan) -> Text {
  members = members_taking_part(plan.blocs)
  "Agenda, with {members} {if members == 1 { "member" } else { "members" }} taking part"
}

fn warning(text: Str) -> Paragraph { Paragraph { text, tone: :warning } }

fn any_of(versions: [Version]) -> Text { listed(versions.map(version => "{version}"), "or") }

// Joins one or more items, as in "A, B or C".
fn listed(items: [Text], conjunction: Str) -> Text {
  if items is [only] { return only }
  "{items[..items.size - 1].join(", ")} {conjunction} {items[items.size - 1]}"
}
