import random

data Link { need: Size, source: Source }

fn link(need: Size, pool: Size, rate: Rate = Rate {}) -> Link {
  Link { need, source: Source { pool, rate } }
}

// Gives each choice a source of its own.
fn share_apart(needs: [Count], pools: [Units], links: [Link]) -> List<Count> {
  choices = List.filled_by(links.size, at => Choice { need: links[at].need, source: at })
  share(needs, pools, links.map(each_link => each_link.source), choices)
}

test "a need takes its first choice first" {
  expect share_apart([10], [4, 20], [link(0, 0), link(0, 1)]) == [4, 6]
}

test "two needs can't both have the same food" {
  expect share_apart([10, 10], [15], [link(0, 0), link(1, 0)]) == [10, 5]
}

test "a need makes way for one that has no other choice" {
  choices = [link(0, 0), link(0, 1), link(1, 1), link(1, 2), link(2, 0)]
  expect share_apart([10, 10, 10], [10, 10, 10], choices) == [0, 10, 0, 10, 10]
}

test "a tin that's opened is used up, and one that isn't enough covers what it can" {
  tin = Rate { replaces: 400, takes: 1 }
  expect share_apart([100, 900], [3], [link(0, 0, tin), link(1, 0, tin)]) == [100, 800]
}

// Needs 1 and 2 share the only tin, in pool 0, and it's the only thing that suits need 3.
const tin_sources: List<Source> = [
  Source { pool: 0, rate: Rate { replaces: 400, takes: 1 } },
  Source { pool: 0, rate: Rate { replaces: 400, takes: 1 } },
  Source { pool: 1 },
  Source { pool: 2 },
]

fn choices_of(pairs: [(Size, Size)]) -> List<Choice> {
  pairs.map(((need, source)) => Choice { need, source })
}

test "needs that share a tin can all give it up, even if another has to make way for each" {
  choices = choices_of([(0, 2), (0, 3), (1, 0), (1, 2), (2, 0), (2, 2), (3, 1)])
  expect share([200, 100, 100, 400], [1, 200, 200], tin_sources, choices)
    == [0, 200, 0, 100, 0, 100, 400]
}

test "a need stays in a tin that another can't give up" {
  choices = choices_of([(1, 0), (1, 2), (2, 0), (3, 1)])
  expect share([0, 100, 100, 400], [1, 200, 0], tin_sources, choices) == [100, 0, 100, 0]
}

test "a need stays in a tin that it can only partly leave" {
  choices = choices_of([(1, 0), (1, 2), (3, 1)])
  expect share([0, 300, 0, 400], [1, 200, 0], tin_sources, choices) == [300, 0, 0]
}

test "the largest numbers don't overflow" {
  most = camp.max_count
  rate = Rate { replaces: each(1, most), takes: each(1, most) }
  expect share_apart([most], [most * most], [link(0, 0, rate)]) == [most]
}

test "the needs of one source can add up to more than the largest number" {
  most = camp.max_count
  needs = List.filled(20, Count(most))
  sources = [Source { pool: 0, rate: Rate { replaces: most, takes: most } }]
  choices = List.filled_by(20, need => Choice { need, source: 0 })
  expect share(needs, [20 * most], sources, choices) == needs
  expect share(needs, [19 * most], sources, choices) == needs[..19] + [0]
}

type Few = Int where 0 <= it <= 12
type Place = Int where 0 <= it < 4
type Factor = Int where 1 <= it <= 4

// By the max-flow min-cut theorem, the most that can be covered is the least, over every group of
// needs, of the pools that the group can reach plus the needs outside it.
test "one for one, it covers as much as any way could" (
  needs: [Few; 4],
  pools: [Few; 4],
  links: List<(Place, Place)>,
) {
  var most = needs.sum()
  for group in 0..16 {
    var bound = 0
    for at in 0..4 {
      if (group >> at) % 2 == 0 { bound += needs[at] }
      if links.any(((need, pool)) => pool == at and (group >> need) % 2 == 1) { bound += pools[at] }
    }

    most = min(most, bound)
  }

  choices = links.map(((need, pool)) => link(need, pool))
  expect share_apart(needs.map(units => Count(units)), pools.map(units => Units(units)), choices)
      .sum()
    == most
}

test "at any rates, no pool is overdrawn and no need is covered twice" (
  needs: [Few; 4],
  pools: [Few; 4],
  links: List<(Place, Place, Factor, Factor)>,
) {
  choices = links.map(((need, pool, replaces, takes)) => link(need, pool, Rate { replaces, takes }))
  var missing = needs.map(units => Int(units)), free = pools.map(units => Int(units))
  for at, covered in share_apart(
    needs.map(units => Count(units)),
    pools.map(units => Units(units)),
    choices,
  ) {
    (need, pool, replaces, takes) = links[at]
    missing[need] -= covered
    free[pool] -= (covered * takes + replaces - 1) / replaces
  }

  expect missing.all(units => units >= 0) and free.all(units => units >= 0)
}

// A search that gained a unit or two at a time would run into the test's time limit.
test "large amounts are shared in few steps" (seed: u64) {
  var rng = random.new(seed), choices = List<Link>()
  needs = List.filled_by(6, _ => Count(rng.below(10.pow(1 + rng.below(9)))))
  pools = List.filled_by(6, _ => Units(rng.below(10.pow(1 + rng.below(9)))))
  for _ in 0..16 {
    rate = Rate { replaces: 1 + rng.below(3), takes: 1 + rng.below(3) }
    choices.push(link(rng.below(6), rng.below(6), rate))
  }

  expect share_apart(needs, pools, choices).sum() <= needs.sum()
}

test "large amounts are shared in few steps, when needs share sources" (seed: u64) {
  var rng = random.new(seed)
  needs = List.filled_by(12, _ => Count(rng.below(10.pow(1 + rng.below(9)))))
  pools = List.filled_by(6, _ => Units(rng.below(10.pow(1 + rng.below(9)))))
  sources = List.filled_by(12, _ => Source {
    pool: rng.below(6),
    rate: Rate { replaces: 1 + rng.below(5), takes: 1 + rng.below(3) },
  })

  choices = List.filled_by(36, _ => Choice { need: rng.below(12), source: rng.below(12) })
  expect share(needs, pools, sources, choices).sum() <= needs.sum()
}

// Needs 0 to 2 may share any of the first three sources, and need 3 has the last to itself.
test "a need that gets nothing changes nothing for the others, and no pool is overdrawn" (
  needs: [Few; 4],
  pools: [Place; 2],
  rates: [(Factor, Factor); 4],
  suits: [[Bool; 3]; 3],
) {
  sources = List.filled_by(4, at => Source {
    pool: at % 2,
    rate: Rate { replaces: 3 * rates[at].0, takes: rates[at].1 },
  })

  var choices = List<Choice>()
  for need in 0..3 {
    for source in reverse 0..3 {
      if suits[need][source] { choices.push(Choice { need, source }) }
    }
  }

  wanted = needs.map(units => Count(units))
  stock = pools.map(units => Units(units))
  without = share(wanted, stock, sources, choices)
  choices.push(Choice { need: 3, source: 3 })
  covered = share(wanted, stock, sources, choices)
  if covered.last() == 0 { expect covered == without + [0] }

  var totals = [0; 4], free = pools.map(units => Int(units))
  for at, choice in choices { totals[choice.source] += covered[at] }
  for at, source in sources {
    free[source.pool] -= (totals[at] * source.rate.takes).ceil_div(source.rate.replaces)
  }

  expect free.all(units => units >= 0)
}
