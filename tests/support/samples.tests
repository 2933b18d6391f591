// Games and other values that several files of tests use.

import big { Integer }
import random
import /src/game { Game, Responder, Response }
import /src/linear/simplex { Linear }

pub fn linear(numbers: [Int]) -> Linear { numbers.map(number => Integer.from_int(number)) }

// Each pair is a response's payoffs for the leader, and then its payoffs for the responder.
pub fn responder(likelihood: Int, payoffs: [(List<Int>, List<Int>)]) -> Responder {
  responses = List.filled_by(payoffs.size, at => Response {
    name: "response {at}",
    leader_payoffs: payoffs[at].0,
    responder_payoffs: payoffs[at].1,
  })

  Responder { name: "responder", likelihood, responses }
}

pub fn game_of(responders: List<Responder>) -> Game {
  option_count = responders[0].responses[0].leader_payoffs.size
  Game(List.filled_by(option_count, at => "option {at}"), responders) catch e { panic("{e}") }
}

pub fn readme_example() -> Game {
  comply = Response { name: "comply", leader_payoffs: [-4, 0], responder_payoffs: [0, 0] }
  cheat = Response { name: "cheat", leader_payoffs: [-4, -20], responder_payoffs: [-3, 1] }
  supplier = Responder { name: "supplier", likelihood: 1, responses: [comply, cheat] }
  Game(["inspect", "wave through"], [supplier]) catch e { panic("{e}") }
}

// The README's game, with a third response that ties with cheating but does the leader less harm.
pub fn readme_with_skimping() -> Game {
  game = readme_example()
  skimp = Response { name: "skimp", leader_payoffs: [-4, -8], responder_payoffs: [-3, 1] }
  supplier = Responder { ..game.responders[0], responses: game.responders[0].responses + [skimp] }
  Game(game.options, [supplier]) catch e { panic("{e}") }
}

// The README's game, with a second responder that's like the supplier but never turns up.
pub fn readme_with_importer() -> Game {
  game = readme_example()
  importer = Responder { ..game.responders[0], name: "importer", likelihood: 0 }
  Game(game.options, game.responders + [importer]) catch e { panic("{e}") }
}

pub fn readme_without_names() -> Game {
  supplier = readme_example().responders[0]
  responses = supplier.responses.map(response => Response { ..response, name: "" })
  Game(["", ""], [Responder { ..supplier, name: "", responses }]) catch e { panic("{e}") }
}

// The leader checks or doesn't, and each supplier complies or cheats. Checking 1/4 of the time
// deters the first supplier, and the second takes 3/4.
pub fn two_suppliers(timid: Int, bold: Int) -> Game {
  game_of([
    responder(timid, [([-4, 0], [0, 0]), ([-4, -20], [-3, 1])]),
    responder(bold, [([-4, 0], [0, 0]), ([-4, -20], [-1, 3])]),
  ])
}

// A game that's small enough for the model.
pub fn small_game(seed: u32) -> Game {
  var rng = random.new(seed)
  option_count = rng.between(1, 4)
  responder_count = rng.between(1, 4)
  random_game(edit rng, option_count, responder_count, max_responses: 4)
}

// Narrow payoffs make many ties, and opposed ones make the best odds a mix.
pub fn random_game(
  edit rng: random.Rng,
  option_count: Size,
  responder_count: Size,
  max_responses: Size,
) -> Game {
  spread = [1, 2, 5, 50][rng.below(4)]
  opposition = rng.below(3)
  game_of(List.filled_by(responder_count, kind => {
    payoffs = List.filled_by(rng.between(1, max_responses), _ => {
      own = List.filled_by(option_count, _ => rng.between(-spread, spread))
      (own.map(payoff => rng.between(-spread, spread) - opposition * payoff), own)
    })

    responder(rng.between(if kind == 0 { 1 } else { 0 }, 5), payoffs)
  }))
}

// A supplier complies, or cheats on one kind of shipment, which has a harm and a saving. Each of
// the leader's options lists the kinds that it checks, where cheating is stopped and fined.
pub fn supplier(checks: [List<Int>], harms: [Int], savings: [Int], fine: Int) -> Responder {
  nothing = List.filled(checks.size, 0)
  cheats = List.filled_by(
    harms.size,
    bad => (
      checks.map(checked => if checked.has(bad) { 0 } else { -harms[bad] }),
      checks.map(checked => if checked.has(bad) { -fine } else { savings[bad] }),
    ),
  )

  responder(1, [(nothing, nothing)] + cheats)
}

// Every way to check `count` of the kinds of shipment.
pub fn checks(kinds: Int, count: Int) -> List<List<Int>> {
  if count == 0 { return [[]] }
  var all = List<List<Int>>()
  for last in count - 1..kinds {
    for others in checks(last, count - 1) { all.push(others + [last]) }
  }

  all
}

// Margins that are often 0, and sometimes wider than all of a drawn game's payoffs.
pub fn margins(edit rng: random.Rng, game: Game) -> List<Int> {
  game.responders.map(_ => [0, 0, 1, 1, 2, 12][rng.below(6)])
}

// Minimums that are often 0, and sometimes use up the steps.
pub fn minimums(edit rng: random.Rng, game: Game, steps: Int) -> List<Int> {
  var drawn = List.filled(game.options.size, 0), left = steps
  for _ in 0..rng.between(1, 4) {
    part = rng.between(0, left / rng.between(1, 3))
    drawn[rng.below(drawn.size)] += part
    left -= part
  }

  drawn
}

// An office checks some kinds of shipment each day. Round numbers make many ties.
pub fn inspection(edit rng: random.Rng, kinds: Size, checked: Size, suppliers: Size) -> Game {
  harms = List.filled_by(kinds, _ => 10 * rng.between(1, 9))
  game_of(List.filled_by(suppliers, _ => {
    savings = List.filled_by(kinds, _ => 10 * rng.between(1, 5))
    supplier(checks(kinds, checked), harms, savings, fine: 20 * rng.between(1, 6))
  }))
}

// No odds deter these suppliers, and at even odds each one is torn between all five shipments.
pub fn ten_torn_suppliers() -> Game {
  game_of(List.filled_by(10, at => {
    supplier(checks(kinds: 5, count: 1), harms: [50; 5], savings: List.filled(5, 30 + at), fine: 40)
  }))
}

// One supplier, at an office that checks `checked` kinds each day and pays for each that it checks.
pub fn costly_checks(checked: Size, costs: [Int], harms: [Int], savings: [Int], fine: Int) -> Game {
  options = checks(costs.size, checked).sorted()
  var paid = supplier(options, harms, savings, fine)
  for edit response in paid.responses {
    for option, edit payoff in response.leader_payoffs {
      payoff -= options[option].sum(kind => costs[kind])
    }
  }

  game_of([paid])
}

// Something that an office can use up to `most` of each day. Each one has a cost, and takes its
// fine off what cheating brings.
pub data Amount { most: Int, cost: Int, fine: Int }

// One supplier complies or cheats, which has a harm of 100. There's an option for each two amounts.
pub fn amounts(inspectors: Amount, tests: Amount, saving: Int) -> Game {
  var payoffs = List<Int>(), cheating = List<Int>()
  for sent in 0..=inspectors.most {
    for run in 0..=tests.most {
      payoffs.push(-sent * inspectors.cost - run * tests.cost)
      cheating.push(saving - sent * inspectors.fine - run * tests.fine)
    }
  }

  game_of([
    responder(1, [(payoffs, payoffs.map(_ => 0)), (payoffs.map(each => each - 100), cheating)]),
  ])
}

// With margins of 1, a branch's best odds lie along a line that passes between whole counts. A
// search that splits along that line takes a program for every few steps.
pub fn line_between_counts() -> Game {
  game_of([
    responder(2, [([-4, -7, -8, 8], [2, -1, -6, -1]), ([-4, 2, -7, 0], [5, -4, -6, 3])]),
    responder(3, [([7, -9, -1, 1], [-9, 6, 9, 1]), ([-7, 4, 0, -5], [4, -9, -5, 5])]),
  ])
}

// The same happens here, with margins of 0 and 1, once each option has a minimum of 1.
pub fn line_between_counts_at_minimums() -> Game {
  game_of([
    responder(1, [
      ([3, 3, 1, 3, 3], [-3, -2, -1, -2, -3]),
      ([0, -3, 2, 3, 1], [1, 3, -1, -3, -1]),
      ([-1, 1, 2, 3, 3], [1, -1, -2, -2, -3]),
      ([-3, -3, 2, 1, -3], [3, 3, -1, -1, 3]),
    ]),
    responder(4, [([3, 1, -1, -1, -1], [-2, -1, 2, 1, 1]), ([-2, -2, -3, 0, 2], [2, 2, 3, 1, -2])]),
  ])
}
