// The description of a game, which is checked once, as it's made.

// One thing that a responder can do. Each list has a payoff for each of the leader's options, in
// the same order, and more is better.
pub data Response { name: Text, leader_payoffs: List<Int>, responder_payoffs: List<Int> }

// One kind of responder. Its likelihood is a weight relative to the other kinds', so 70 and 30 mean
// the same as 7 and 3.
pub data Responder { name: Text, likelihood: Int, responses: List<Response> }

pub type Game { pub readonly options: List<Text>, pub readonly responders: List<Responder> }
  claim is_playable(@options.size, @responders)

// Why a game was refused.
pub type InvalidGame =
  | no_options
  | no_likely_responder
  | negative_likelihood(responder: Text)
  | no_responses(responder: Text)
  | wrong_payoff_count(responder: Text, response: Text)

InvalidGame is Shown {
  fn text(self) -> Text {
    match self {
      :no_options => "the leader has no options"
      :no_likely_responder => "no responder has a likelihood above zero"
      :negative_likelihood(responder) => "responder \"{responder}\" has a negative likelihood"
      :no_responses(responder) => "responder \"{responder}\" has no responses"
      :wrong_payoff_count(responder, response) =>
        "response \"{response}\" of responder \"{responder}\" needs one leader's payoff and one "
          + "responder's payoff for each option"
    }
  }
}

pub fn Game.new(take options: List<Text>, take responders: List<Responder>) -> Game
    fails InvalidGame {
  claim succeeds == is_playable(old options.size, old responders)
  claim if succeeds {
    result.options == old options and result.responders == old responders
  }

  claim if fails reason { reason.is_true_of(old options.size, old responders) }

  if options.is_empty() { fail :no_options }
  for responder in responders { responder.check(options.size) }
  if not responders.any(responder => responder.likelihood > 0) { fail :no_likely_responder }
  Game { options, responders }
}

fn Responder.check(self, option_count: Size) fails InvalidGame {
  claim succeeds == @fits(option_count)
  claim if fails reason { reason.is_fault_of(self, option_count) }

  if @likelihood < 0 { fail :negative_likelihood(@name) }
  if @responses.is_empty() { fail :no_responses(@name) }
  for response in @responses {
    if response.leader_payoffs.size != option_count
        or response.responder_payoffs.size != option_count {
      fail :wrong_payoff_count(@name, response.name)
    }
  }
}

pub spec fn is_playable(option_count: Int, responders: [Responder]) -> Bool {
  option_count > 0
    and (every responder in responders { responder.fits(option_count) })
    and any responder in responders { responder.likelihood > 0 }
}

// Whether this responder can be part of a game with that many options.
pub spec fn Responder.fits(self, option_count: Int) -> Bool {
  @likelihood >= 0 and @responses.size > 0 and every response in @responses {
    response.leader_payoffs.size == option_count and response.responder_payoffs.size == option_count
  }
}

// Whether a game really has this fault, in a responder and a response with the names that it gives.
pub spec fn InvalidGame.is_true_of(self, option_count: Int, responders: [Responder]) -> Bool {
  match self {
    :no_options => option_count == 0
    :no_likely_responder => every responder in responders { responder.likelihood == 0 }
    :negative_likelihood(_)
      | :no_responses(_)
      | :wrong_payoff_count(_, _) => any responder in responders {
        @is_fault_of(responder, option_count)
      }
  }
}

spec fn InvalidGame.is_fault_of(self, responder: Responder, option_count: Int) -> Bool {
  match self {
    :no_options | :no_likely_responder => false
    :negative_likelihood(name) => name == responder.name and responder.likelihood < 0
    :no_responses(name) => name == responder.name and responder.responses.size == 0
    :wrong_payoff_count(name, response_name) => name == responder.name
      and any response in responder.responses {
        response.name == response_name
          and (response.leader_payoffs.size != option_count
            or response.responder_payoffs.size != option_count)
      }
  }
}
