// The best counts that the search for a plan has found so far.

import big { Integer }
import ../odds { Odds }
import ../reply
import ./request { Request }
import ./risk

pub type Best { pub readonly counts: Odds, pub readonly safe_worth: Integer }

pub fn Best.new(counts: Odds, request: Request) -> Best {
  proved require request.allows(counts)
  claim result.is_for(request) and identical(result.counts, counts)

  Best { counts, safe_worth: safe_worth_of(counts, request) }
}

// Keeps these counts if they're strictly better.
pub fn Best.offer(edit self, take tried: Odds, request: Request) {
  proved require @is_for(request) and request.allows(tried)
  claim @is_for(request) and @keeps_or_beats(old self)

  reached = safe_worth_of(tried, request)
  if reached.compare(@safe_worth) > 0 { (@counts, @safe_worth) = (tried, reached) }
}

fn safe_worth_of(odds: Odds, request: Request) -> Integer {
  proved require request.allows(odds)
  claim result.value() == request.safe_worth(odds)

  var sum = Integer.from_int(0)
  for at, responder in request.game.responders {
    predicted = reply.predict(responder, odds).response
    found = risk.assess(responder, odds, request.margins[at], predicted)
    proof risk.counted_is_worst(found, responder, odds, request.margins[at], predicted)
    payoffs = responder.responses[found.counted].leader_payoffs
    sum = sum.add(odds.weigh(payoffs).mul_int(responder.likelihood))
  }

  sum
}

pub spec fn Best.is_for(self, request: Request) -> Bool {
  request.allows(@counts) and @safe_worth.value() == request.safe_worth(@counts)
}

pub spec fn Best.keeps_or_beats(self, earlier: Best) -> Bool {
  identical(self, earlier) or @safe_worth.value() > earlier.safe_worth.value()
}
