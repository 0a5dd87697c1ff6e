// What each step of a search leaves true, and how the totals follow a change to one choice.
part of sharing

spec fn Sharing.has_inputs(
  self,
  pools: [Units],
  sources: [Source],
  choices: [Choice],
  by_need: [List<Size>],
) -> Bool {
  @pools == pools and @sources == sources and @choices == choices and @by_need == by_need
}

// How much these moves have added to a choice.
spec fn net(moves: [(Size, Int)], at: Int) -> Int {
  moves.sum(move => if move.0 == at { move.1 } else { 0 })
}

// True if taking back all of their moves would leave the two alike.
spec fn Sharing.has_same_start(self, other: Sharing) -> Bool {
  @has_inputs(other.pools, other.sources, other.choices, other.by_need)
    and @covered.size == other.covered.size
    and every at, units in @covered {
      units - net(@moves, at) == other.covered[at] - net(other.moves, at)
    }
}

spec fn Sharing.follows(self, before: Sharing) -> Bool {
  @has_same_start(before) and before.moves.is_prefix_of(@moves)
}

// True if one need has this much more, and every other has as much as it had.
spec fn Sharing.covers_more(self, before: Sharing, need: Int, units: Int) -> Bool {
  every other: Size {
    for_need(@choices, @covered, other)
      == for_need(before.choices, before.covered, other) + if other == need { units } else { 0 }
  }
}

// These three are only about the pools that are one for one.
spec fn Sharing.frees_nothing(self, before: Sharing) -> Bool {
  @free.size == before.free.size and every pool, free in @free {
    if is_one_for_one(@sources, pool) { free <= before.free[pool] }
  }
}

spec fn Sharing.frees_at_most(self, before: Sharing, source: Size, wanted: Int) -> Bool {
  @free.size == before.free.size and every pool, free in @free {
    if is_one_for_one(@sources, pool) {
      free <= before.free[pool] or (@sources.get(source)?.pool == pool and free <= wanted)
    }
  }
}

spec fn Sharing.drew_first_choice(self, before: Sharing, need: Size, wanted: Int) -> Bool {
  if @by_need.get(need) is some(positions)
      and positions.first() is some(first)
      and @choices.get(first) is some(choice)
      and @sources.get(choice.source) is some(source)
      and is_one_for_one(@sources, source.pool) {
    (@free.get(source.pool) else 0) <= max((before.free.get(source.pool) else 0) - wanted, 0)
  } else {
    true
  }
}

// True if one choice has changed by this much, and no other has.
spec fn Sharing.has_changed(self, before: Sharing, at: Size, change: Int) -> Bool {
  @has_inputs(before.pools, before.sources, before.choices, before.by_need)
    and identical(@searched, before.searched)
    and @covered.size == before.covered.size
    and @free.size == before.free.size
    and (every other, units in @covered {
      units == before.covered[other] + if other == at { change } else { 0 }
    })
    and @choices.get(at) is some(choice)
    and @covers_more(before, choice.need, change)
    and every pool, free in @free {
      if is_one_for_one(@sources, pool) {
        free
          == before.free[pool] - if @sources.get(choice.source)?.pool == pool { change } else { 0 }
      }
    }
}

proof fn nothing_covered(sources: [Source], choices: [Choice], covered: [Count]) {
  require every units in covered { units == 0 }
  claim every at: Size { for_need(choices, covered, at) == 0 }
  claim every at: Size { from_pool(sources, choices, covered, at) == 0 }
  claim every at: Size { from_source(choices, covered, at) == 0 }
  claim every at: Size { drawn(sources, choices, covered, at) == 0 }
}

proof fn one_choice_changed(
  sources: [Source],
  choices: [Choice],
  before: [Count],
  after: [Count],
  at: Size,
) {
  require at < choices.size, before.size == choices.size, after.size == choices.size
  require choices[at].source < sources.size
  require every other, units in after { other == at or units == before[other] }

  spec change = after[at] - before[at]
  spec choice = choices[at]
  spec source = sources[choice.source]
  spec had = from_source(choices, before, choice.source)
  claim every need: Size {
    for_need(choices, after, need)
      == for_need(choices, before, need) + if need == choice.need { change } else { 0 }
  }

  claim every other: Size {
    from_source(choices, after, other)
      == from_source(choices, before, other) + if other == choice.source { change } else { 0 }
  }

  claim every pool: Size {
    from_pool(sources, choices, after, pool)
      == from_pool(sources, choices, before, pool) + if pool == source.pool { change } else { 0 }
  }

  claim every pool: Size {
    drawn(sources, choices, after, pool)
      == drawn(sources, choices, before, pool)
        + if pool == source.pool {
          source.rate.exact_cost(had + change) - source.rate.exact_cost(had)
        } else {
          0
        }
  } by {
    prove every other in 0..sources.size {
      from_source(choices, after, other)
        == from_source(choices, before, other) + if other == choice.source { change } else { 0 }
    }

    sum_differs_at(
      range_list(0, sources.size),
      choice.source,
      other => drawn_by(sources, choices, after, other, pool),
      other => drawn_by(sources, choices, before, other, pool),
    )
  }
}

proof fn next_caller(needs: [Count], sources: [Source], choices: [Choice], need: Size) {
  require need < needs.size
  claim every pool: Size {
    first_call(needs[..need + 1], sources, choices, pool)
      == first_call(needs[..need], sources, choices, pool)
        + if prefers(sources, choices, need, pool) { needs[need] } else { 0 }
  }
}
