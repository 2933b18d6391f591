// Why the search ends: a branch counts for more than all the branches under it together, since each
// of them has fewer facts left to learn.

part of planner

// The most branches that a tree of this depth can have.
spec fn tree_size(depth: Int, request: Request) -> Int {
  claim result >= 1

  if depth <= 0 { 1 } else { 1 + split.widest(request) * tree_size(depth - 1, request) }
}

spec fn Branch.size(self, request: Request) -> Int {
  tree_size(keys_left(@facts, request), request)
}

spec fn total_size(branches: [Branch], request: Request) -> Int {
  claim result >= 0

  branches.sum(branch => branch.size(request))
}

proof fn deeper_trees_are_larger(depth: Int, deeper: Int, request: Request) {
  require 0 <= depth <= deeper
  decreases deeper
  claim tree_size(depth, request) <= tree_size(deeper, request)

  if depth < deeper { deeper_trees_are_larger(depth, deeper - 1, request) }
}

proof fn children_are_smaller(children: [Branch], branch: Branch, request: Request) {
  depth = keys_left(branch.facts, request)

  require children.size <= split.widest(request)
  require every child in children { keys_left(child.facts, request) < depth }

  claim total_size(children, request) < branch.size(request)

  largest = tree_size(depth - 1, request)
  prove every child in children { child.size(request) <= largest } by {
    deeper_trees_are_larger(keys_left(child.facts, request), depth - 1, request)
  }
}
