// The part of sketch.stet's model that follows the first retest. Every sample is fresh by then, so
// each search can be counted by itself.
import /site/src/rules/dilution { share }
import ./sketch { Memo, Span, next_mix, open }

// A sample that failed with the borrowed pen and paper.
pub data Failure { share: Int, needs_more: Bool, is_topped_up: Bool }

// The most trials that a search can yet take, and the most if it's to end with no sample that
// needed more, which sends her to the other additive.
pub data Tail { most: Int = 0, most_to_turn: Int? = none }

// Adds a failure, and drops those that can't come to be an end, since a fresh one is in their way.
pub fn with_failure(failures: [Failure], failure: Failure) -> List<Failure> {
  all = failures + [failure]
  all
    .filter(it => {
      not all.any(other => {
        is_nearer = if it.needs_more { other.share > it.share } else { other.share < it.share }
        not other.is_topped_up and other.needs_more == it.needs_more and is_nearer
      })
    })
    .sorted_by(it => (it.share, it.needs_more, it.is_topped_up))
}

pub fn tail_of(failures: List<Failure>, edit memo: Memo) -> Tail {
  if memo.tails.get(failures) is some(known) { return known }

  low = failures.filter(it => it.needs_more).map(it => it.share).max() else open.low
  high = failures.filter(it => not it.needs_more).map(it => it.share).min() else open.high
  doubted = failures.first_where(it => {
    it.is_topped_up and it.share == if it.needs_more { low } else { high }
  })

  tried = if next_mix(edit memo, Span { low, high }, :water, none) is some(mix) {
    share(mix)
  } else if doubted is some(end) and low != open.low and high != open.high {
    end.share
  } else {
    return Tail { most_to_turn: if low == open.low { some(0) } else { none } }
  }

  var tail = Tail {}
  kept = failures.filter(it => not (it.is_topped_up and it.share == tried))
  for needs_more in [true, false] {
    failure = Failure { share: tried, needs_more, is_topped_up: false }
    rest = tail_of(with_failure(kept, failure), edit memo)
    tail.most = max(tail.most, 1 + rest.most)
    if rest.most_to_turn is some(count) {
      tail.most_to_turn = max(tail.most_to_turn else 0, 1 + count)
    }
  }

  memo.tails[failures] = tail
  tail
}
