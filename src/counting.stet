// Lemmas about counting the same things in two ways.

// If two lists have no repeats, and the same items that pass a test, they have as many of those.
pub proof fn same_members_count<T: Exact>(a: [T], b: [T], passes: fn(T) -> Bool) {
  require a.all_distinct(it => it), b.all_distinct(it => it)
  require every x in a {
    not passes(x) or any y in b { identical(x, y) }
  }

  require every y in b {
    not passes(y) or any x in a { identical(x, y) }
  }

  decreases a.size

  claim a.count(passes) == b.count(passes)

  last = a.last() else return
  rest = a[..a.size - 1]
  if b.find_where(it => identical(it, last)) is some(at) {
    same_members_count(rest, b.without(at), passes)
  } else {
    same_members_count(rest, b, passes)
  }
}

pub proof fn filter_map_count<T: Exact, U: Exact>(xs: [T], f: fn(T) -> U?, wanted: U) {
  claim xs.filter_map(f).count_of(wanted) == xs.count(x => identical(f(x), some(wanted)))
}

pub proof fn filtered_map_count<T: Exact, U: Exact>(
  xs: [T],
  keep: fn(T) -> Bool,
  f: fn(T) -> U,
  wanted: U,
) {
  claim xs.filter(keep).map(f).count_of(wanted)
    == xs.sum(x => Int(keep(x) and identical(f(x), wanted)))
}

pub proof fn flat_map_count<T: Exact, U: Exact>(xs: [T], f: fn(T) -> List<U>, wanted: U) {
  claim xs.flat_map(f).count_of(wanted) == xs.sum(x => f(x).count_of(wanted))
}

// Two lists have the same sum if they have the same items among those that add anything to it.
pub proof fn same_sum<T: Exact>(a: [T], b: [T], matters: fn(T) -> Bool, amount: fn(T) -> Int) {
  require is_permutation(a.filter(matters), b.filter(matters))
  require every x in a + b { matters(x) or amount(x) == 0 }

  claim a.sum(amount) == b.sum(amount)

  permutation_sum(a.filter(matters), b.filter(matters), amount)
}

// Two lists have the same count if they have as many of each item that passes the test.
pub proof fn same_count<T: Exact>(a: [T], b: [T], passes: fn(T) -> Bool) {
  require every x in a + b { not passes(x) or a.count_of(x) == b.count_of(x) }

  claim a.count(passes) == b.count(passes)

  prove is_permutation(a.filter(passes), b.filter(passes))
}
