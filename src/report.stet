// A policy or a plan as text, for a person to read.

import unicode
import ./game { Responder }
import ./numbers/fraction { Fraction }
import ./plan/plan { Plan }
import ./plan/risk { Risk }
import ./policy/policy { Policy }
import ./reply { Reply }

pub fn policy_text(policy: Policy) -> Text {
  options = policy.game.options
  responders = policy.game.responders
  chances = policy.odds.chances()
  odds: List<List<Text>> =
    List.filled_by(options.size, at => [options[at], exact_and_rounded(chances[at])])
  replies = List.filled_by(responders.size, at => reply_row(responders[at], policy.replies[at]))
  best_fixed = policy.fixed_payoffs[policy.best_fixed]
  payoffs: List<List<Text>> = [
    ["these odds", exact_and_rounded(policy.payoff)],
    ["always {options[policy.best_fixed]}", exact_and_rounded(best_fixed)],
    ["gain", exact_and_rounded(policy.gain())],
  ]

  var sections: List<Text> = [
    section("Odds to announce", odds),
    section("Predicted responses", replies),
    section("Expected payoff, against the best fixed choice", payoffs),
  ]

  if not policy.is_known_best() {
    sections.push(
      "The search stopped at its limit, so other odds may bring more.\n"
        + "No odds can bring more than {exact_and_rounded(policy.bound)}."
    )
  }

  sections.join("\n\n")
}

pub fn plan_text(plan: Plan) -> Text {
  options = plan.game.options
  responders = plan.game.responders
  counts = List.filled_by(options.size, at => count_row(plan, at))
  replies = List.filled_by(responders.size, at => reply_row(responders[at], plan.replies[at]))
  var risks = List<List<Text>>()
  for at, risk in plan.risks {
    if not risk.close.is_empty() {
      risks.push(risk_row(responders[at], risk, plan.replies[at].response))
    }
  }

  best_fixed = plan.fixed_safe_payoffs[plan.best_fixed]
  safe_payoffs: List<List<Text>> = [
    ["this plan", exact_and_rounded(plan.safe_payoff)],
    ["always {options[plan.best_fixed]}", exact_and_rounded(best_fixed)],
    ["gain", exact_and_rounded(plan.gain())],
  ]

  var sections: List<Text> = [
    section("Counts to publish", counts),
    section("Predicted responses", replies),
  ]
  if not risks.is_empty() { sections.push(section("Close responses", risks)) }
  sections.push(section("Ordinary payoff, if each responder does as predicted", [
    ["this plan", exact_and_rounded(plan.payoff)],
  ]))
  sections.push(
    section(
      "Safe payoff, allowing for close responses, against the best fixed choice",
      safe_payoffs,
    )
  )
  if not plan.is_known_best() {
    allowed = if plan.minimums.any(minimum => minimum > 0) {
      "counts that meet the minimums"
    } else {
      "counts"
    }

    sections.push(
      "The search stopped at its limit, so other counts may have a higher safe payoff.\n"
        + "No {allowed} can have a safe payoff above {exact_and_rounded(plan.bound)}."
    )
  }

  sections.join("\n\n")
}

fn count_row(plan: Plan, option: Size) -> List<Text> {
  proved require option < plan.game.options.size

  var row: List<Text> = [plan.game.options[option], "{plan.counts[option]} of {plan.steps}"]
  if plan.minimums[option] > 0 { row.push("at least {plan.minimums[option]}") }

  row
}

fn reply_row(responder: Responder, reply: Reply) -> List<Text> {
  proved require reply.response < responder.responses.size
  proved require every other in reply.tied_with { other < responder.responses.size }

  var row: List<Text> = [responder.name, responder.responses[reply.response].name]
  if reply.is_tied() { row.push("tied with {names(responder, reply.tied_with)}") }

  row
}

fn risk_row(responder: Responder, risk: Risk, predicted: Size) -> List<Text> {
  proved require max(risk.counted, predicted) < responder.responses.size
  proved require every other in risk.close { other < responder.responses.size }

  responses = responder.responses
  var row: List<Text> = [responder.name, names(responder, risk.close)]
  if risk.counted != predicted {
    row.push("({responses[risk.counted].name} is counted in place of {responses[predicted].name})")
  }

  row
}

fn names(responder: Responder, responses: [Size]) -> Text {
  proved require every response in responses { response < responder.responses.size }

  responses.map(response => responder.responses[response].name).join(", ")
}

fn exact_and_rounded(number: Fraction) -> Text {
  if number.is_whole() { return "{number}" }
  "{number} (about {to_three_places(number)})"
}

// A float would get the digits of a large payoff wrong.
fn to_three_places(number: Fraction) -> Text {
  thousandths = number.numerator.mul_int(1000).div_rounded(number.denominator, :half_up) else never
  sign = if thousandths.negative { "-" } else { "" }
  digits = thousandths.magnitude.decimal().pad_start(4, '0')
  "{sign}{digits.first_bytes(digits.size - 3)}.{digits.last_bytes(3)}"
}

fn section(title: Str, rows: [List<Text>]) -> Text {
  "{title}:\n" + unicode.format_table(rows, []).lines().map(line => "  {line}").join("\n")
}
