// Facts about any list, which the proofs on polls use.

// The two may be in any order, and each may have terms of 0 that the other lacks.
pub proof fn same_terms_give_the_same_sum<T: Equal + Copy>(
  items: [T],
  others: [T],
  term: fn(T) -> Int,
  other_term: fn(T) -> Int,
) {
  require items.all_distinct(item => item), others.all_distinct(item => item)
  require every item in items {
    term(item) == if others.has(item) { other_term(item) } else { 0 }
  }

  require every item in others { other_term(item) == 0 or items.has(item) }
  claim items.sum(term) == others.sum(other_term)

  if items.size > 0 {
    rest = items[..items.size - 1]
    if others.find(items[items.size - 1]) is some(at) {
      sum_without(others, at, other_term)
      distinct_without(others, at, item => item)
      same_terms_give_the_same_sum(rest, others.without(at), term, other_term)
    } else {
      same_terms_give_the_same_sum(rest, others, term, other_term)
    }
  }
}

pub proof fn filtering_twice<T: Equal + Copy>(
  items: [T],
  first: fn(T) -> Bool,
  second: fn(T) -> Bool,
  both: fn(T) -> Bool,
) {
  require every item in items { both(item) == (first(item) and second(item)) }

  claim items.filter(first).filter(second) == items.filter(both)

  if items.size > 0 {
    filtering_twice(items[..items.size - 1], first, second, both)
  }
}
