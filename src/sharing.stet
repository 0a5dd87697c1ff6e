// Shares limited pools of food among needs that can each draw on only some of them.
//
// Serving the needs in turn isn't enough: the first might take the only thing that suits the
// second, when something else would have done. So a need that's still short asks the others to move
// to their other choices, as in a maximum flow. That covers the most that's possible when every
// rate is one for one. With other rates, whole units make it a packing problem, and it may cover
// less.
part proofs/sharing

import ./camp { Count, Rate }
import ./shelf { Units }

// A pool's food, at a rate. All that a source covers is added up, and rounded up to the pool's
// whole units once. `pool` is a position in the list given to `share`.
pub data Source { pool: Size, rate: Rate = Rate {} }

// One way to cover a need. `need` and `source` are positions in the lists given to `share`.
pub data Choice { need: Size, source: Size }

// How much some of the choices cover between them.
pub spec fn total(choices: [Choice], covered: [Count], is_counted: fn(Choice) -> Bool) -> Int {
  range_list(0, choices.size)
    .sum(at => if is_counted(choices[at]) { covered.get(at) else 0 } else { 0 })
}

pub spec fn for_need(choices: [Choice], covered: [Count], need: Int) -> Int {
  total(choices, covered, choice => choice.need == need)
}

pub spec fn from_source(choices: [Choice], covered: [Count], source: Int) -> Int {
  total(choices, covered, choice => choice.source == source)
}

pub spec fn from_pool(sources: [Source], choices: [Choice], covered: [Count], pool: Int) -> Int {
  total(
    choices,
    covered,
    choice => sources.get(choice.source) is some(source) and source.pool == pool,
  )
}

// How many of a pool's units its sources take.
pub spec fn drawn(sources: [Source], choices: [Choice], covered: [Count], pool: Int) -> Int {
  range_list(0, sources.size).sum(at => drawn_by(sources, choices, covered, at, pool))
}

pub spec fn drawn_by(
  sources: [Source],
  choices: [Choice],
  covered: [Count],
  at: Int,
  pool: Int,
) -> Int {
  source = sources.get(at) else return 0
  if source.pool == pool { source.rate.exact_cost(from_source(choices, covered, at)) } else { 0 }
}

pub spec fn is_one_for_one(sources: [Source], pool: Int) -> Bool {
  every source in sources { source.pool != pool or source.rate == Rate {} }
}

pub spec fn prefers(sources: [Source], choices: [Choice], need: Int, pool: Int) -> Bool {
  choices.find_where(choice => choice.need == need) is some(first)
    and sources.get(choices[first].source) is some(source)
    and source.pool == pool
}

// The total of the needs whose first choice is this pool.
pub spec fn first_call(needs: [Count], sources: [Source], choices: [Choice], pool: Int) -> Int {
  range_list(0, needs.size)
    .sum(need => if prefers(sources, choices, need, pool) { needs[need] } else { 0 })
}

type Sharing {
  pools: ProofOnly<List<Units>>,  // What each pool began with.
  sources: [Source],
  choices: [Choice],
  by_need: [List<Size>],  // Positions in `choices`.
  by_pool: [List<Size>],
  covered: List<Count>,         // How much of its need each choice covers.
  totals: List<Units>,          // How much each source covers.
  free: List<Units>,            // What's left in each pool.
  searched: Set<Size> = Set(),  // The pools that the current search has tried to make room in.
  // Each choice that the current search has changed, and by how much.
  moves: List<(Size, Int)> = [],
}
  claim @covered.size == @choices.size
    and @totals.size == @sources.size
    and @free.size == @pools.size
  claim every need, positions in @by_need {
    every at in positions { at < @choices.size and @choices[at].need == need }
  }
  claim every pool, positions in @by_pool {
    every at in positions {
      at < @choices.size and @sources.get(@choices[at].source)?.pool == pool
    }
  }
  claim every source, units in @totals { units == from_source(@choices, @covered, source) }
  claim every pool, units in @free {
    @pools.get(pool) == units + drawn(@sources, @choices, @covered, pool)
  }
  claim every pool, units in @free {
    if is_one_for_one(@sources, pool) {
      @pools.get(pool) == units + from_pool(@sources, @choices, @covered, pool)
    }
  }

// Returns how much of its need each choice covers. A need prefers its earlier choices.
pub fn share(needs: [Count], pools: [Units], sources: [Source], choices: [Choice]) -> List<Count> {
  claim result.size == choices.size

  // No need is covered twice, and no pool's food is given out twice. The second rests on the range
  // of `free`, which is checked as it runs.
  claim every need, units in needs { for_need(choices, result, need) <= units }
  claim every pool, units in pools { drawn(sources, choices, result, pool) <= units }

  // One for one, a pool gives as much as its first callers need, or else all that it has.
  claim every pool, units in pools {
    if is_one_for_one(sources, pool) {
      min(first_call(needs, sources, choices, pool), units)
        <= from_pool(sources, choices, result, pool)
        <= units
    }
  }

  var by_need = List.filled(needs.size, List<Size>())
  var by_pool = List.filled(pools.size, List<Size>())
  for at, choice in choices {
    invariant every need, positions in by_need {
      positions.first() == choices[..at].find_where(other => other.need == need)
        and every position in positions { position < at and choices[position].need == need }
    }

    by_need[choice.need].push(at)
    by_pool[sources[choice.source].pool].push(at)
  }

  proof nothing_covered(sources, choices, List.filled(choices.size, 0))
  var sharing = Sharing {
    pools: proof_only(pools),
    sources,
    choices,
    by_need,
    by_pool,
    covered: List.filled(choices.size, 0),
    totals: List.filled(sources.size, 0),
    free: copy pools,
  }

  for need, units in needs {
    invariant sharing.has_inputs(pools, sources, choices, by_need)
    invariant every other, most in needs {
      for_need(choices, sharing.covered, other) <= if other < need { most } else { 0 }
    }

    invariant every pool, free in sharing.free {
      if is_one_for_one(sources, pool) {
        free <= max(pools[pool] - first_call(needs[..need], sources, choices, pool), 0)
      }
    }

    spec before = sharing
    var missing = units
    while missing > 0 {
      invariant sharing.covers_more(before, need, units - missing) and sharing.frees_nothing(before)
      invariant missing == units or sharing.drew_first_choice(before, need, units)

      sharing.searched = Set()
      sharing.moves.clear()
      found = sharing.cover(need, missing)
      if found == 0 { break }
      missing -= found
    }

    proof next_caller(needs, sources, choices, need)
  }

  sharing.covered
}

// Covers up to `wanted` more of a need, and returns how much that was.
fn Sharing.cover(edit self, need: Size, wanted: Units) -> Units {
  claim result <= wanted and @follows(old self) and @covers_more(old self, need, result)
  claim @frees_nothing(old self)
  claim if (old @searched).is_empty() { @drew_first_choice(old self, need, wanted) }

  var missing = wanted
  for tried, at in @by_need[need] {
    invariant @frees_nothing(old self) and identical(@searched, old @searched)
    invariant if tried == 0 {
      missing == wanted
    } else if @searched.is_empty() {
      @drew_first_choice(old self, need, wanted)
    }

    if not @searched.has(@pool_of(at)) { missing -= @draw(at, missing) }
  }

  for at in @by_need[need] {
    if missing == 0 { break }
    if not @searched.add(@pool_of(at)) { continue }
    spec before = self
    moves_before = @moves.size
    @make_room(@choices[at], missing)
    found = @draw(at, missing)
    missing -= found
    prove @follows(before) and @frees_nothing(before)

    // Moves that free no whole tin would only use up other food.
    if found == 0 {
      @undo(moves_before)
      prove @covered == before.covered
    }
  }

  wanted - missing
}

// Moves other needs out of this choice's pool, until it can cover `wanted` more or none can move.
fn Sharing.make_room(edit self, asker: Choice, wanted: Units) {
  claim @follows(old self) and @covers_more(old self, asker.need, 0)
  claim @frees_at_most(old self, asker.source, wanted)

  for at in @by_pool[@sources[asker.source].pool] {
    choice = @choices[at]
    if choice.need == asker.need or @covered[at] == 0 { continue }
    excess = @excess(choice.source, asker.source, wanted)
    if excess == 0 { return }
    (searched, used) = (copy @searched, @used(choice.source))
    moved = @cover(choice.need, min(excess, @covered[at]))
    @add(at, -moved)

    // If the need has left a tin that others are still in, they may follow it the same way.
    if @covered[at] == 0 and @used(choice.source) == used { @searched = searched }
  }
}

// Returns how much less a source has to cover, for one in the same pool to cover `wanted` more. It
// can hand part of a tin to its own needs, but only whole tins to another source's.
fn Sharing.excess(self, source: Size, asker: Size, wanted: Units) -> Units {
  claim every pool, free in @free {
    is_shared = @sources.get(source)?.pool == pool and @sources.get(asker)?.pool == pool
    if is_shared and is_one_for_one(@sources, pool) { result <= max(wanted - free, 0) }
  }

  if source == asker { return wanted - @room(asker, wanted) }
  lacking = @sources[asker].rate.cost(@totals[asker] + wanted) - @within_reach(asker)
  if lacking <= 0 { return 0 }
  kept = Int(max(@used(source) - lacking, 0))
  @totals[source] - @sources[source].rate.covers(kept, @totals[source])
}

// Covers up to `wanted` more without moving any other need, and returns how much that was.
fn Sharing.draw(edit self, at: Size, wanted: Units) -> Units {
  claim result <= wanted and @follows(old self) and @has_changed(old self, at, result)
  claim if is_one_for_one(@sources, @pool_of(at)) {
    result == min(wanted, (old @free)[@pool_of(at)])
  }

  units = @room(@choices[at].source, wanted)
  @add(at, units)
  units
}

// Returns how much more a source can cover, up to `wanted`.
fn Sharing.room(self, source: Size, wanted: Units) -> Units {
  @sources[source].rate.covers(@within_reach(source), @totals[source] + wanted) - @totals[source]
}

// Returns the units that a source has taken from its pool, and those that are still free.
fn Sharing.within_reach(self, source: Size) -> Units {
  @used(source) + @free[@sources[source].pool]
}

fn Sharing.used(self, source: Size) -> Units { Int(@sources[source].rate.cost(@totals[source])) }

fn Sharing.pool_of(self, at: Size) -> Size { @sources[@choices[at].source].pool }

// Changes how much a choice covers, up or down.
fn Sharing.add(edit self, at: Size, change: Int) {
  claim @follows(old self)
    and (change == 0 and identical(self, old self) or @has_changed(old self, at, change))

  if change == 0 { return }
  @moves.push((at, change))
  @apply(at, change)
}

// Takes back all but the first `kept` moves.
fn Sharing.undo(edit self, kept: Size) {
  claim @moves == (old @moves)[..kept] and @has_same_start(old self)

  moves = @moves.split_off(kept)
  for done, (at, change) in reverse moves {
    invariant every choice, units in @covered {
      units == (old @covered)[choice] - net(moves[done..], choice)
    }

    @apply(at, -change)
  }
}

fn Sharing.apply(edit self, at: Size, change: Int) {
  claim @has_changed(old self, at, change) and @moves == old @moves

  source = @choices[at].source
  Source { pool, rate } = @sources[source]
  within_reach = @within_reach(source)
  @covered[at] += change
  @totals[source] += change
  @free[pool] = within_reach - Int(rate.cost(@totals[source]))
  proof one_choice_changed(@sources, @choices, old @covered, @covered, at)
}
