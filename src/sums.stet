// A lemma about sums.

// Two lists with no repeats have the same sum, if the items that only one of them has add nothing.
pub proof fn sums_agree<T: Exact>(a: [T], b: [T], amount: fn(T) -> Int) {
  require a.all_distinct(item => item) and b.all_distinct(item => item)
  require every item in a { amount(item) == 0 or b.has(item) }
  require every item in b { amount(item) == 0 or a.has(item) }
  claim a.sum(amount) == b.sum(amount)

  last = a.last() else return
  if b.find_where(item => item == last) is some(at) {
    sums_agree(a[..a.size - 1], b.without(at), amount)
  } else {
    sums_agree(a[..a.size - 1], b, amount)
  }
}
