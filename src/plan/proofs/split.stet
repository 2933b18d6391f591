// Why a branch can't be split for ever. Each fact has its own *key*, a short list of small numbers.
// There are only so many keys, and each split uses up another.

part of split

// More than any number in a key, and than the cases of any split.
pub spec fn widest(request: Request) -> Int {
  claim result >= 5 + sums.heaviest * request.steps + request.game.responders.size
  claim every responder in request.game.responders { responder.responses.size < result }

  5
    + sums.heaviest * request.steps
    + request.game.responders.sum(responder => 1 + responder.responses.size)
}

spec fn key_of(fact: Fact) -> [Int] {
  match fact {
    :predicted(at, response) => [0, at, response]
    :close(at, predicted, other) => [1, at, predicted, other]
    :not_close(at, predicted, other) => [2, at, predicted, other]
    :at_most(weights, sum) => [3, sum.value()] + weights
    :more_than(weights, sum) => [4, sum.value()] + weights
  }
}

spec fn is_small(fact: Fact, request: Request) -> Bool {
  key_of(fact).size <= request.game.options.size + 3
    and every number in key_of(fact) { 0 <= number < widest(request) }
}

spec fn are_few_and_small(facts: [Fact], request: Request) -> Bool {
  facts.size <= widest(request) and every fact in facts { is_small(fact, request) }
}

// All the lists of up to `length` numbers in 0..end.
spec fn all_keys(length: Int, end: Int) -> [[Int]] {
  if length <= 0 { return [[]] }
  shorter = all_keys(length - 1, end)
  shorter + shorter.flat_map(key => range_list(0, end).map(number => key + [number]))
}

pub spec fn keys_left(facts: [Fact], request: Request) -> Int {
  claim result >= 0

  all_keys(request.game.options.size + 3, widest(request)).count(key => not is_used(key, facts))
}

spec fn is_used(key: [Int], facts: [Fact]) -> Bool {
  any fact in facts { key_of(fact) == key }
}

proof fn key_is_listed(key: [Int], length: Int, end: Int) {
  require key.size <= length, every number in key { 0 <= number < end }
  decreases length
  claim all_keys(length, end).has(key)

  if length > 0 and key.size == 0 { key_is_listed(key, length - 1, end) }
  if key.size > 0 {
    (start, last) = (key[..key.size - 1], key[key.size - 1])
    key_is_listed(start, length - 1, end)
    prove range_list(0, end).map(number => start + [number])[last] == key
  }
}

proof fn keys_tell_facts_apart(a: Fact, b: Fact) {
  require key_of(a) == key_of(b)
  claim a == b

  if a is :at_most(_, sum) and b is :at_most(_, other) { sum.equals_by_value(other) }
  if a is :more_than(_, sum) and b is :more_than(_, other) { sum.equals_by_value(other) }
}

proof fn new_fact_uses_a_key(fact: Fact, facts: [Fact], request: Request) {
  require is_small(fact, request), not facts.has(fact)
  claim keys_left(facts + [fact], request) < keys_left(facts, request)

  key_is_listed(key_of(fact), request.game.options.size + 3, widest(request))
  prove every other in facts { key_of(other) != key_of(fact) } by {
    if key_of(other) == key_of(fact) { keys_tell_facts_apart(other, fact) }
  }

  prove not is_used(key_of(fact), facts) and is_used(key_of(fact), facts + [fact])
}

proof fn sum_is_small(odds: Odds, weights: [Int], sum: Int, steps: Int) {
  (weighed, total) = (odds.weighed(weights), odds.total.value())

  require sums.is_sum(weights, odds.shares.size), steps >= 1
  require sum * total <= weighed * steps < (sum + 1) * total

  claim 0 <= sum <= sums.heaviest * steps

  shares = vectors.values(odds.shares)
  prove every end in 0..=weights.size {
    0 <= vectors.dot_below(end, weights, shares) <= sums.heaviest * shares[..end].sum()
  }
}
