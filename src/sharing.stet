// Shares limited pools of food among needs that can each draw on only some of them.
//
// Serving the needs in turn isn't enough: the first might take the only thing that suits the
// second, when something else would have done. So a need that's still short asks the others to move
// to their other choices, as in a maximum flow. That covers the most that's possible when every
// rate is one for one. With other rates, whole units make it a packing problem, and it may cover
// less.
import ./camp { Count, Rate }
import ./shelf { Units }

// One way to cover a need. `need` and `pool` are positions in the lists given to `share`.
pub data Choice { need: Size, pool: Size, rate: Rate }

type Sharing {
  choices: [Choice],
  by_need: [List<Size>],  // Positions in `choices`.
  by_pool: [List<Size>],
  covered: List<Count>,         // How much of its need each choice covers.
  free: List<Units>,            // What's left in each pool.
  searched: Set<Size> = Set(),  // The pools that the current search has tried to make room in.
}

// Returns how much of its need each choice covers. A need prefers its earlier choices.
pub fn share(needs: [Count], pools: [Units], choices: [Choice]) -> List<Count> {
  var by_need = List.filled(needs.size, List<Size>())
  var by_pool = List.filled(pools.size, List<Size>())
  for at, choice in choices {
    by_need[choice.need].push(at)
    by_pool[choice.pool].push(at)
  }

  var sharing = Sharing {
    choices,
    by_need,
    by_pool,
    covered: List.filled(choices.size, 0),
    free: copy pools,
  }

  for need, units in needs {
    var missing = units
    while missing > 0 {
      sharing.searched = Set()
      found = sharing.cover(need, missing)
      if found == 0 { break }
      missing -= found
    }
  }

  sharing.covered
}

// Covers up to `wanted` more of a need, and returns how much that was.
fn Sharing.cover(edit self, need: Size, wanted: Units) -> Units {
  var missing = wanted
  for at in @by_need[need] {
    if not @searched.has(@choices[at].pool) { missing -= @draw(at, missing) }
  }

  for at in @by_need[need] {
    if missing == 0 { break }
    choice = @choices[at]
    if not @searched.add(choice.pool) { continue }
    @make_room(choice, choice.rate.cost(@covered[at] + missing) - @used(at))
    missing -= @draw(at, missing)
  }

  wanted - missing
}

// Moves other needs out of this choice's pool, until it has `units` free or none of them can move.
fn Sharing.make_room(edit self, asker: Choice, units: Units) {
  for at in @by_pool[asker.pool] {
    choice = @choices[at]
    if choice.need == asker.need or @covered[at] == 0 { continue }
    lacking = units - @free[asker.pool]
    if lacking <= 0 { return }
    staying = choice.rate.covers(max(@used(at) - lacking, 0), @covered[at])
    moved = @cover(choice.need, @covered[at] - staying)
    @set(at, @covered[at] - moved)
  }
}

// Covers up to `wanted` more from what's free in a choice's pool, and returns how much that was.
fn Sharing.draw(edit self, at: Size, wanted: Units) -> Units {
  choice = @choices[at]
  before = @covered[at]
  @set(at, choice.rate.covers(@used(at) + @free[choice.pool], before + wanted))
  @covered[at] - before
}

fn Sharing.used(self, at: Size) -> Units { @choices[at].rate.cost(@covered[at]) }

fn Sharing.set(edit self, at: Size, covered: Count) {
  choice = @choices[at]
  @free[choice.pool] += @used(at) - choice.rate.cost(covered)
  @covered[at] = covered
}
