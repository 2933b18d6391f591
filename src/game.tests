fn supplier(likelihood: Int = 1, leader: List<Int> = [0, 0], own: List<Int> = [0, 0]) -> Responder {
  Responder {
    name: "supplier",
    likelihood,
    responses: [Response { name: "comply", leader_payoffs: leader, responder_payoffs: own }],
  }
}

test "a game keeps what it was given" {
  game = Game(["fruit", "fish"], [supplier(0), supplier(3)])
  expect game.options == ["fruit", "fish"] and game.responders == [supplier(0), supplier(3)]
}

test "a game needs an option, and a responder who may turn up" {
  expect Game([], [supplier(1, [], [])]) fails :no_options
  expect Game(["fruit", "fish"], []) fails :no_likely_responder
  expect Game(["fruit", "fish"], [supplier(0), supplier(0)]) fails :no_likely_responder
}

test "a responder needs a likelihood and a response" {
  expect Game(["fruit", "fish"], [supplier(2), supplier(-1)]) fails :negative_likelihood("supplier")
  expect Game(["fruit"], [Responder { ..supplier(), responses: [] }]) fails :no_responses(
    "supplier"
  )
}

test "a response needs both payoffs for each option" {
  wrong = each(supplier(leader: [1]), supplier(own: [1]), supplier(1, [1, 2, 3], [1, 2, 3]))
  expect Game(["fruit", "fish"], [supplier(), wrong]) fails :wrong_payoff_count(
    "supplier",
    "comply",
  )
}

test "a refusal says where the fault is" {
  expect "{InvalidGame.negative_likelihood("importer")}"
    == `responder "importer" has a negative likelihood`
  expect "{InvalidGame.no_responses("importer")}" == `responder "importer" has no responses`
  expect "{InvalidGame.wrong_payoff_count("importer", "cheat")}".starts_with(
    `response "cheat" of responder "importer" needs one`
  )
  expect "{InvalidGame.no_options}" == "the leader has no options"
  expect "{InvalidGame.no_likely_responder}" == "no responder has a likelihood above zero"
}
