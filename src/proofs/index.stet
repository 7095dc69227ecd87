// Why counting among the candidates that an index finds is as good as counting among all the items.
part of index

pub proof fn candidates_suffice<T: Exact>(items: [T], candidates: [Int], counts: fn(T) -> Bool) {
  require has_no_repeats(candidates), every at in candidates { 0 <= at < items.size }
  require every at, item in items {
    if counts(item) { candidates.has(at) }
  }

  claim candidates.count(at => counts(items[at])) == items.count(counts)

  flags = items.map(counts)
  flags_suffice(flags, candidates)
  count_same(candidates, at => flags[at], at => counts(items[at]))
}

proof fn flags_suffice(flags: [Bool], candidates: [Int]) {
  require has_no_repeats(candidates), every at in candidates { 0 <= at < flags.size }
  require every at, flag in flags {
    if flag { candidates.has(at) }
  }

  claim candidates.count(at => flags[at]) == flags.count(flag => flag)
  decreases candidates.size

  if candidates.last() is some(last) {
    flags_suffice(flags.with_item_at(last, false), candidates[..candidates.size - 1])
  }
}
