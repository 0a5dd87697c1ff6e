// Why an item's needs at a meal are all in one run.
part of demand

proof fn runs_are_whole_items(needs: [Need]) {
  require are_by_item(needs)
  decreases needs.size

  spec runs = needs.chunks_by(need => need.item)
  claim every run in runs {
    needs.has(run[0]) and run.sum(need => need.units) == needed(needs, run[0].item)
  }

  claim every run in runs {
    are_by_item(run) and every need in run { need.item == run[0].item }
  }

  claim every i in 0..runs.size {
    every j in 0..i { runs[j][0].item < runs[i][0].item }
  }

  claim every need in needs {
    any run in runs { run[0].item == need.item }
  }

  if needs.is_empty() { return }
  end = runs[0].size
  item = needs[0].item
  prove runs == [needs[..end]] + needs[end..].chunks_by(need => need.item)
  prove every need in needs[..end] { need.item == item }
  prove end == needs.size or needs[end].item != item
  prove every need in needs[end..] { need.item > item }
  prove needs[..end].sum(need => need.units) == needed(needs, item)
  prove every other: ItemId {
    other == item or needed(needs[end..], other) == needed(needs, other)
  }

  runs_are_whole_items(needs[end..])
}
