// Why the search ends: a branch counts for more than all the branches under it together.

part of search

// How many ways there are to fix each of the open responses before `end`, or leave it open.
spec fn ways(responses: [Size?], kinds: [Kind], end: Int) -> Int {
  claim result >= 1

  if not 0 < end <= min(responses.size, kinds.size) { return 1 }
  last = if responses[end - 1] is none { kinds[end - 1].earnings.size + 1 } else { 1 }
  ways(responses, kinds, end - 1) * last
}

spec fn Branch.size(self, kinds: [Kind]) -> Int { ways(@responses, kinds, kinds.size) }

spec fn total_size(branches: [Branch], kinds: [Kind]) -> Int {
  claim result >= 0

  branches.sum(branch => branch.size(kinds))
}

proof fn fixing_one_divides_the_ways(
  responses: [Size?],
  split: Int,
  response: Size,
  kinds: [Kind],
) {
  require 0 <= split < responses.size == kinds.size, responses[split] is none

  fixed = responses.with_item_at(split, some(response))
  factor = kinds[split].earnings.size + 1
  claim ways(fixed, kinds, kinds.size) * factor == ways(responses, kinds, kinds.size)

  prove every end in 0..=kinds.size {
    ways(fixed, kinds, end) * (if split < end { factor } else { 1 }) == ways(responses, kinds, end)
  }
}

proof fn children_are_smaller(children: [Branch], branch: Branch, factor: Int, kinds: [Kind]) {
  require children.size < factor
  require every child in children { child.size(kinds) * factor == branch.size(kinds) }
  claim total_size(children, kinds) < branch.size(kinds)

  prove every end in 0..=children.size {
    total_size(children[..end], kinds) * factor == end * branch.size(kinds)
  }
}
