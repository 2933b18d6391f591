// A policy as text, for a person to read.

import unicode
import ./fraction { Fraction }
import ./game { Responder }
import ./policy { Policy }
import ./reply { Reply }

pub fn text(policy: Policy) -> Text {
  options = policy.game.options
  responders = policy.game.responders
  chances = policy.odds.chances()
  odds: List<List<Text>> =
    List.filled_by(options.size, at => [options[at], exact_and_rounded(chances[at])])
  replies = List.filled_by(responders.size, at => reply_row(responders[at], policy.replies[at]))
  best_fixed = policy.fixed_payoffs[policy.best_fixed]
  payoffs: List<List<Text>> = [
    ["these odds", exact_and_rounded(policy.payoff)],
    ["always {options[policy.best_fixed]}", exact_and_rounded(best_fixed)],
    ["gain", exact_and_rounded(policy.gain())],
  ]

  var sections: List<Text> = [
    section("Odds to announce", odds),
    section("Predicted responses", replies),
    section("Expected payoff, against the best fixed choice", payoffs),
  ]

  if not policy.is_known_best() {
    sections.push(
      "The search stopped at its limit, so other odds may bring more.\n"
        + "No odds can bring more than {exact_and_rounded(policy.bound)}."
    )
  }

  sections.join("\n\n")
}

fn reply_row(responder: Responder, reply: Reply) -> List<Text> {
  proved require reply.response < responder.responses.size
  proved require every other in reply.tied_with { other < responder.responses.size }

  var row: List<Text> = [responder.name, responder.responses[reply.response].name]
  if reply.is_tied() {
    row.push("tied with {reply.tied_with.map(other => responder.responses[other].name).join(", ")}")
  }

  row
}

fn exact_and_rounded(number: Fraction) -> Text {
  if number.is_whole() { return "{number}" }
  "{number} (about {to_three_places(number)})"
}

// A float would get the digits of a large payoff wrong.
fn to_three_places(number: Fraction) -> Text {
  thousandths = number.numerator.mul_int(1000).div_rounded(number.denominator, :half_up) else never
  sign = if thousandths.negative { "-" } else { "" }
  digits = thousandths.magnitude.decimal().pad_start(4, '0')
  "{sign}{digits.first_bytes(digits.size - 3)}.{digits.last_bytes(3)}"
}

fn section(title: Str, rows: [List<Text>]) -> Text {
  "{title}:\n" + unicode.format_table(rows, []).lines().map(line => "  {line}").join("\n")
}
