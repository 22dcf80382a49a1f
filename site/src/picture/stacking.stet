// Stacks patches so that none splits a seam. They're known here only by their numbers.
//
// A strand goes from one patch into the next at a seam. If a third patch lies across that seam and
// is painted between the two, it's over half of the strand and under the other half, and so seems
// to pass through it.

// A patch that lies across the seam between two others.
pub data Straddle { patch: Int, seam: (Int, Int) }

// One patch is painted before another.
pub data Pair { under: Int, over: Int }

fn Pair.flipped(self) -> Pair { Pair { under: @over, over: @under } }

// The most crossings whose every combination is tried. The time could double with each.
const most_hard_crossings = 10

// Every fixed pair is kept, and has to have its lower number first. As far as it can be, each
// patch is painted before both sides of a seam that it straddles, or else after both.
//
// Most crossings fit whichever way the others lie. One that doesn't is a hard one. The hard ones
// are settled together, and then the rest are tried again.
pub fn stacked(count: Size, fixed: [Pair], straddles: [Straddle]) -> List<Int> {
  base = Pile.of(count, fixed)
  var easy = crossings_of(straddles).sorted_by(crossing => -crossing.size)
  var hard = List<List<Pair>>(), pile = copy base, done = 0
  while done < easy.size {
    if pile.add(easy[done]) or pile.add(easy[done].map(Pair.flipped)) {
      done += 1
      continue
    }

    // If it can't be settled even so, it's left to fall as it may.
    hard.insert(0, easy.remove(done))
    if hard.size <= most_hard_crossings and base.with_all(hard) is some(settled) {
      (pile, done) = (settled, 0)
    } else {
      _ = hard.remove(0)
    }
  }

  pile.bottom_up()
}

// Whether no patch is painted between the two sides of a seam that it straddles.
pub fn keeps_seams_whole(order: [Int], straddles: [Straddle]) -> Bool {
  var heights = List.filled(order.size, 0)
  for height, patch in order { heights[patch] = height }
  straddles.all(
    it => (heights[it.patch] < heights[it.seam.0]) == (heights[it.patch] < heights[it.seam.1])
  )
}

// A crossing is the pairs that straddles tie together, which all have to be the same way up. Each
// is given the way up that has its first pair in the order of their numbers.
fn crossings_of(straddles: [Straddle]) -> List<List<Pair>> {
  var ties = Map<Pair, List<Pair>>()
  for Straddle { patch, seam } in straddles {
    (one, other) = (Pair { under: patch, over: seam.0 }, Pair { under: patch, over: seam.1 })
    for (from, to) in [(one, other), (other, one)] {
      ties.get_or_insert(from, []).push(to)
      ties.get_or_insert(from.flipped(), []).push(to.flipped())
    }
  }

  var crossings = List<List<Pair>>(), seen = Set<Pair>()
  for first, _ in ties {
    if first.under > first.over or seen.has(first) { continue }
    var crossing = List<Pair>(), waiting: List<Pair> = [first]
    while waiting.pop() is some(pair) {
      if seen.has(pair) { continue }
      seen.add(pair)
      seen.add(pair.flipped())
      crossing.push(pair)
      waiting.extend(ties[pair])
    }

    crossings.push(crossing)
  }

  crossings
}

// For each patch, those that have to be painted before it. They never go round in a circle, and the
// heights are one way to stack them.
type Pile { beneath: List<List<Int>>, heights: List<Int> }

fn Pile.of(count: Size, pairs: [Pair]) -> Pile {
  var pile = Pile { beneath: List.filled(count, []), heights: List.filled_by(count, it => it) }
  for pair in pairs { pile.beneath[pair.over].push(pair.under) }
  pile
}

// Adds all of the pairs, or returns false and adds none if they'd make a circle.
fn Pile.add(edit self, pairs: [Pair]) -> Bool {
  for done, pair in pairs {
    // Nearly all pairs agree with the heights, and those need no search for a circle.
    agrees = @heights[pair.under] < @heights[pair.over]
    if not agrees and @down_from([pair.under]).has(pair.over) {
      for added in pairs[..done] { _ = @beneath[added.over].pop() }
      return false
    }

    @beneath[pair.over].push(pair.under)
    if not agrees {
      for height, patch in @bottom_up() { @heights[patch] = height }
    }
  }

  true
}

// Tries each crossing both ways up.
fn Pile.with_all(self, crossings: [List<Pair>]) -> Pile? {
  first = crossings.first() else return self
  for pairs in [first, first.map(Pair.flipped)] {
    var tried = copy self
    if tried.add(pairs) and tried.with_all(crossings[1..]) is some(settled) { return settled }
  }

  none
}

fn Pile.bottom_up(self) -> List<Int> { @down_from(List<Int>.filled_by(@beneath.size, it => it)) }

// Lists some patches and all that's beneath them, each after those that it lies on.
fn Pile.down_from(self, tops: [Int]) -> List<Int> {
  var order = List<Int>(), is_seen = List.filled(@beneath.size, false)
  for top in tops { @visit(top, edit is_seen, edit order) }
  order
}

fn Pile.visit(self, patch: Int, edit is_seen: List<Bool>, edit order: List<Int>) {
  if is_seen[patch] { return }
  is_seen[patch] = true
  for under in @beneath[patch] { @visit(under, edit is_seen, edit order) }
  order.push(patch)
}
