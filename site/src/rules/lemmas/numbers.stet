// The steps behind `a_correction_changes_no_number`, in agreement.stet.
part of agreement

spec fn is_in_order(places: [Int], ranks: [(Int, Int, Int)]) -> Bool {
  places.all(at => 0 <= at < ranks.size) and every j in 0..places.size {
    every i in 0..j {
      ranks[places[i]] < ranks[places[j]]
        or (ranks[places[i]] == ranks[places[j]] and places[i] < places[j])
    }
  }
}

// Where each item came from, once the first so many have been sorted. That goes only by the ranks.
spec fn origins(ranks: [(Int, Int, Int)], count: Int) -> [Int] {
  require 0 <= count <= ranks.size

  claim result.size == count and result.all(at => 0 <= at < count)
  claim every at in 0..count { result.count_of(at) == 1 }
  claim is_in_order(result, ranks)

  if count == 0 { return [] }
  last = count - 1
  rest = origins(ranks, last)
  rest.filter(at => ranks[at] <= ranks[last])
    + [last]
    + rest.filter(at => not (ranks[at] <= ranks[last]))
}

proof fn sorting_goes_by_origins(found: [Source], ordered: [Source], ranks: [(Int, Int, Int)]) {
  require ranks.size == found.size and every i, source in found { ranks[i] == source.rank() }
  require ordered.sorted((a, b) => a.rank() < b.rank())
  require keeps_ties(ordered, found, (a, b) => a.rank() < b.rank())

  spec order = origins(ranks, ranks.size)
  claim ordered.size == order.size and every i, at in order { ordered[i] == found[at] }

  spec gathered = order.map(at => found[at])
  keeps_ties_by_indexes(gathered, found, order, (a, b) => a.rank() < b.rank())
  stable_sorts_agree(ordered, gathered, found, (a, b) => a.rank() < b.rank())
}

spec fn unsorted(terms: Terms) -> [Source] {
  terms.all.map(term => Source.term(term)) + terms.rulings.map(ruling => Source.ruling(ruling))
}

proof fn sources_go_by_origins(terms: Terms, ranks: [(Int, Int, Int)]) {
  require ranks.size == unsorted(terms).size
    and every i, source in unsorted(terms) { ranks[i] == source.rank() }

  spec found = unsorted(terms)
  spec order = origins(ranks, ranks.size)
  claim if sources(terms) returns ordered {
    ordered.size == order.size and every i, at in order { ordered[i] == found[at] }
  }

  if sources(terms) returns ordered { sorting_goes_by_origins(found, ordered, ranks) }
}
