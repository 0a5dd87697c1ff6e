// Shares limited pools of food among needs that can each draw on only some of them.
//
// Serving the needs in turn isn't enough: the first might take the only thing that suits the
// second, when something else would have done. So a need that's still short asks the others to move
// to their other choices, as in a maximum flow. That covers the most that's possible when every
// rate is one for one. With other rates, whole units make it a packing problem, and it may cover
// less.
import ./camp { Count, Rate }
import ./shelf { Units }

// A pool's food, at a rate. All that a source covers is added up, and rounded up to the pool's
// whole units once. `pool` is a position in the list given to `share`.
pub data Source { pool: Size, rate: Rate = Rate {} }

// One way to cover a need. `need` and `source` are positions in the lists given to `share`.
pub data Choice { need: Size, source: Size }

type Sharing {
  sources: [Source],
  choices: [Choice],
  by_need: [List<Size>],  // Positions in `choices`.
  by_pool: [List<Size>],
  covered: List<Count>,         // How much of its need each choice covers.
  totals: List<Units>,          // How much each source covers.
  free: List<Units>,            // What's left in each pool.
  searched: Set<Size> = Set(),  // The pools that the current search has tried to make room in.
  // Each choice that the current search has changed, and by how much.
  moves: List<(Size, Int)> = [],
}

// Returns how much of its need each choice covers. A need prefers its earlier choices.
pub fn share(needs: [Count], pools: [Units], sources: [Source], choices: [Choice]) -> List<Count> {
  var by_need = List.filled(needs.size, List<Size>())
  var by_pool = List.filled(pools.size, List<Size>())
  for at, choice in choices {
    by_need[choice.need].push(at)
    by_pool[sources[choice.source].pool].push(at)
  }

  var sharing = Sharing {
    sources,
    choices,
    by_need,
    by_pool,
    covered: List.filled(choices.size, 0),
    totals: List.filled(sources.size, 0),
    free: copy pools,
  }

  for need, units in needs {
    var missing = units
    while missing > 0 {
      sharing.searched = Set()
      sharing.moves.clear()
      found = sharing.cover(need, missing)
      if found == 0 { break }
      missing -= found
    }
  }

  sharing.covered
}

// Covers up to `wanted` more of a need, and returns how much that was.
fn Sharing.cover(edit self, need: Size, wanted: Units) -> Units {
  var missing = wanted
  for at in @by_need[need] {
    if not @searched.has(@pool_of(at)) { missing -= @draw(at, missing) }
  }

  for at in @by_need[need] {
    if missing == 0 { break }
    if not @searched.add(@pool_of(at)) { continue }
    moves_before = @moves.size
    @make_room(@choices[at], missing)
    found = @draw(at, missing)
    missing -= found

    // Moves that free no whole tin would only use up other food.
    if found == 0 { @undo(moves_before) }
  }

  wanted - missing
}

// Moves other needs out of this choice's pool, until it can cover `wanted` more or none can move.
fn Sharing.make_room(edit self, asker: Choice, wanted: Units) {
  for at in @by_pool[@sources[asker.source].pool] {
    choice = @choices[at]
    if choice.need == asker.need or @covered[at] == 0 { continue }
    excess = @excess(choice.source, asker.source, wanted)
    if excess == 0 { return }
    (searched, used) = (copy @searched, @used(choice.source))
    moved = @cover(choice.need, min(excess, @covered[at]))
    @add(at, -moved)

    // If the need has left a tin that others are still in, they may follow it the same way.
    if @covered[at] == 0 and @used(choice.source) == used { @searched = searched }
  }
}

// Returns how much less a source has to cover, for one in the same pool to cover `wanted` more. It
// can hand part of a tin to its own needs, but only whole tins to another source's.
fn Sharing.excess(self, source: Size, asker: Size, wanted: Units) -> Units {
  if source == asker { return wanted - @room(asker, wanted) }
  lacking = @sources[asker].rate.cost(@totals[asker] + wanted) - @within_reach(asker)
  if lacking <= 0 { return 0 }
  kept = Int(max(@used(source) - lacking, 0))
  @totals[source] - @sources[source].rate.covers(kept, @totals[source])
}

// Covers up to `wanted` more without moving any other need, and returns how much that was.
fn Sharing.draw(edit self, at: Size, wanted: Units) -> Units {
  units = @room(@choices[at].source, wanted)
  @add(at, units)
  units
}

// Returns how much more a source can cover, up to `wanted`.
fn Sharing.room(self, source: Size, wanted: Units) -> Units {
  @sources[source].rate.covers(@within_reach(source), @totals[source] + wanted) - @totals[source]
}

// Returns the units that a source has taken from its pool, and those that are still free.
fn Sharing.within_reach(self, source: Size) -> Units {
  @used(source) + @free[@sources[source].pool]
}

fn Sharing.used(self, source: Size) -> Units { Int(@sources[source].rate.cost(@totals[source])) }

fn Sharing.pool_of(self, at: Size) -> Size { @sources[@choices[at].source].pool }

// Changes how much a choice covers, up or down.
fn Sharing.add(edit self, at: Size, change: Int) {
  if change == 0 { return }
  @moves.push((at, change))
  @apply(at, change)
}

// Takes back all but the first `kept` moves.
fn Sharing.undo(edit self, kept: Size) {
  moves = @moves.split_off(kept)
  for (at, change) in reverse moves { @apply(at, -change) }
}

fn Sharing.apply(edit self, at: Size, change: Int) {
  source = @choices[at].source
  within_reach = @within_reach(source)
  @covered[at] += change
  @totals[source] += change
  @free[@pool_of(at)] = within_reach - @used(source)
}
