// Writes what was found, for the manager to read. The verdict comes last, where a terminal stops.
import unicode
import ./calendar { day_label }
import ./camp { Camp, DietId, ItemId }
import ./delays { Problem, Trial }
import ./forecast { Forecast }
import ./kitchen { Shortage }
import ./plan { Plan }
import ./verdict { Verdict }

pub fn write(
  plan: Plan,
  on_time: Forecast,
  trials: [Trial],
  longest_delay: Int,
  verdict: Verdict,
) -> Text {
  camp = plan.camp
  sections = [
    introduction(plan),
    balances(camp, on_time),
    unplanned_meals(plan),
    failed_meals(camp, on_time),
    first_shortages(camp, on_time),
    substitutes(camp, on_time),
    waste(camp, on_time),
    overfills(camp, on_time),
    extras(camp, on_time),
    trials.map(trial => late_delivery(camp, trial, longest_delay)).join("\n"),
    orders(plan),
    conclusion(verdict, longest_delay),
  ]
  sections.filter(text => not text.is_empty()).join("\n")
}

fn introduction(plan: Plan) -> Text {
  var text = "Checked {plan.services.size.with_noun("meal", "meals")}"
  text += " from {day_label(plan.period.first)} to {day_label(plan.period.last)}.\n"
  text += "Diets: {plan.camp.diets.join(", ")}.\n"
  skipped = plan.camp.deliveries.count(delivery => not plan.period.has(delivery.due.day))
  if skipped > 0 {
    text += "Left out {skipped.with_noun("delivery", "deliveries")} due on other days.\n"
  }

  unserved =
    plan.camp.menu.count(portion => portion.days is :once(day) and not plan.period.has(day))
  if unserved > 0 {
    text += "Left out {unserved.with_noun("menu row", "menu rows")} dated on other days.\n"
  }

  text
}

fn balances(camp: Camp, on_time: Forecast) -> Text {
  var rows = List<List<Text>>()
  for item, balance in on_time.balances {
    counts = [balance.opening, balance.delivered, balance.eaten, balance.spoiled, balance.left]
    var row: List<Text> = [camp.items[item].name, camp.items[item].unit]
    row.append(counts.map(count => count.with_commas()))
    rows.push(row)
  }

  headings = ["Item", "Unit", "Opening", "Delivered", "Eaten", "Spoiled", "Left"]
  section("Stock, with every delivery on time", headings, rows, numbers: [2, 3, 4, 5, 6])
}

fn unplanned_meals(plan: Plan) -> Text {
  var rows = List<List<Text>>()
  for diet, name in plan.camp.diets {
    for meal in calendar.Meal.all {
      days = plan.services.filter_map(service => {
        if service.at.meal == meal and service.unplanned.has(diet) { service.at.day } else { none }
      })

      first = days.first() else continue
      rows.push([name, meal.name, day_label(first), "{days.size}"])
    }
  }

  section("Guests with nothing on the menu", ["Diet", "Meal", "First on", "Days"], rows, numbers: [
    3,
  ])
}

fn failed_meals(camp: Camp, on_time: Forecast) -> Text {
  var rows = List<List<Text>>()
  for shortages in on_time.shortages.chunks_by(shortage => shortage.at) {
    for at, shortage in shortages {
      rows.push([
        if at == 0 { shortage.at.label() } else { "" },
        camp.items[shortage.item].name,
        amount(camp, shortage.item, shortage.units),
        diet_names(camp, shortage.diets),
      ])
    }
  }

  section("Meals that fail", ["Meal", "Item", "Short by", "For"], rows, numbers: [2])
}

fn first_shortages(camp: Camp, on_time: Forecast) -> Text {
  var rows = List<List<Text>>()
  for item, shortages in on_time.shortages.group_by(shortage => shortage.item) {
    first = shortages[0]
    rows.push([
      camp.items[item].name,
      first.at.label(),
      amount(camp, item, first.units),
      amount(camp, item, shortages.sum(shortage => shortage.units)),
      cause(camp, first),
    ])
  }

  headings = ["Item", "Meal", "Short by", "In all", "Cause"]
  section("First shortage of each item", headings, rows, numbers: [2, 3])
}

// Spoilage is only blamed if what expired would have been enough.
fn cause(camp: Camp, shortage: Shortage) -> Text {
  if shortage.spoiled < shortage.units { return "ran out" }
  "spoilage: {amount(camp, shortage.item, shortage.spoiled)} had expired"
}

fn substitutes(camp: Camp, on_time: Forecast) -> Text {
  var rows = List<List<Text>>()
  for (item, substitute), swaps in on_time.swaps.group_by(
    swap => (swap.rule.item, swap.rule.substitute)
  ) {
    rows.push([
      camp.items[item].name,
      swaps[0].at.label(),
      amount(camp, item, swaps.sum(swap => swap.covered())),
      "{amount(camp, substitute, swaps.sum(swap => swap.units()))} {camp.items[substitute].name}",
      diet_names(
        camp,
        Set.of(swaps.flat_map(swap => swap.fed.map(need => need.diet))).keys().sorted(),
      ),
    ])
  }

  headings = ["Item", "First needed", "In all", "Replaced by", "For"]
  section("Shortfalls that substitutes cover", headings, rows, numbers: [2])
}

fn waste(camp: Camp, on_time: Forecast) -> Text {
  var rows = List<List<Text>>()
  for lost in on_time.waste {
    rows.push([
      camp.items[lost.item].name,
      amount(camp, lost.item, lost.units),
      day_label(lost.expires),
    ])
  }

  section("Likely waste", ["Item", "Uneaten", "Expires"], rows, numbers: [1])
}

fn overfills(camp: Camp, on_time: Forecast) -> Text {
  var rows = List<List<Text>>()
  for overfill in on_time.space.overfills {
    store = camp.stores[overfill.store]
    rows.push([
      camp.deliveries[overfill.delivery].name,
      day_label(overfill.at.day),
      store.name,
      "{overfill.litres}",
      "{store.litres}",
    ])
  }

  headings = ["Delivery", "Due", "Store", "Litres needed", "Litres it holds"]
  section("Deliveries that won't fit", headings, rows, numbers: [3, 4])
}

fn extras(camp: Camp, on_time: Forecast) -> Text {
  var rows = List<List<Text>>()
  for extra in on_time.space.extras {
    rows.push([
      camp.deliveries[extra.delivery].name,
      day_label(extra.at.day),
      camp.stores[extra.store].name,
      "{extra.litres}",
      camp.stores[extra.put_in].name,
    ])
  }

  headings = ["Delivery", "Due", "Store", "Extra litres", "Put in"]
  section("Deliveries that need an overflow store", headings, rows, numbers: [3])
}

fn late_delivery(camp: Camp, trial: Trial, longest_delay: Int) -> Text {
  delivery = camp.deliveries[trial.delivery]
  title = "If {delivery.name}, due {day_label(delivery.due.day)}, is late"
  if trial.setbacks.is_empty() {
    return "{title}\n  Up to {in_days(longest_delay)} late, nothing gets worse.\n"
  }

  var rows = List<List<Text>>()
  for setbacks in trial.setbacks.chunks_by(setback => setback.days_late) {
    for at, setback in setbacks {
      rows.push([
        if at == 0 { in_days(setback.days_late) } else { "" },
        describe(camp, setback.problem),
      ])
    }
  }

  section(title, ["Late by", "What's new or worse"], rows, numbers: [])
}

fn describe(camp: Camp, problem: Problem) -> Text {
  match problem {
    :short(shortage, is_first) => {
      var text = "{shortage.at.label()} fails: {camp.items[shortage.item].name} is short"
      text += " by {amount(camp, shortage.item, shortage.units)} for {diet_names(camp, shortage.diets)}"
      if is_first { "{text} (its first shortage)" } else { text }
    }
    :overfill(overfill) => {
      store = camp.stores[overfill.store]
      "{camp.deliveries[overfill.delivery].name} won't fit on {day_label(overfill.at.day)}:"
        + " {store.name} needs {overfill.litres} litres and holds {store.litres}"
    }
    :substituted(item, in_all) =>
      "Substitutes cover {amount(camp, item, in_all)} of {camp.items[item].name} in all"
    :waste(item, in_all) => "Waste rises to {amount(camp, item, in_all)} of {camp.items[item].name}"
  }
}

fn orders(plan: Plan) -> Text {
  var rows = List<List<Text>>()
  for delivery in plan.camp.deliveries {
    if not plan.period.has(delivery.due.day) { continue }
    for at, goods in delivery.goods.filter(goods => goods.is_open) {
      item = plan.camp.items[goods.item]
      rows.push([
        if at == 0 { delivery.name } else { "" },
        if at == 0 { day_label(delivery.due.day) } else { "" },
        item.name,
        if item.pack is some(pack) { (goods.units / pack).with_commas() } else { "" },
        amount(plan.camp, goods.item, goods.units),
      ])
    }
  }

  title = "What to order, for meals up to {day_label(plan.foreseen.last)}"
  section(title, ["Delivery", "Due", "Item", "Packs", "Quantity"], rows, numbers: [3, 4])
}

fn conclusion(verdict: Verdict, longest_delay: Int) -> Text {
  if verdict.is_safe() {
    if longest_delay == 0 {
      return "The stores will last if every delivery is on time.\n"
    }

    return "The stores will last, even with any one delivery {in_days(longest_delay)} late.\n"
  }

  "The plan needs attention:\n"
    + tally(verdict.failed_meals, "meal fails", "meals fail", "with every delivery on time")
    + tally(verdict.unplanned_meals, "meal has", "meals have", "guests with nothing on the menu")
    + tally(verdict.oversized_deliveries, "delivery", "deliveries", "won't fit")
    + tally(
      verdict.risky_deliveries,
      "delivery",
      "deliveries",
      "would fail a meal or overfill a store if up to {in_days(longest_delay)} late",
    )
}

fn tally(count: Int, one: Str, several: Str, rest: Str) -> Text {
  if count == 0 { "" } else { "  {count.with_noun(one, several)} {rest}.\n" }
}

fn in_days(count: Int) -> Text { count.with_noun("day", "days") }

fn amount(camp: Camp, item: ItemId, units: Int) -> Text {
  "{units.with_commas()} {camp.items[item].unit}"
}

fn diet_names(camp: Camp, diets: [DietId]) -> Text {
  diets.map(diet => camp.diets[diet]).join(", ")
}

// Returns a table under a title, or nothing if it has no rows. The columns in `numbers` are
// aligned right.
fn section(title: Str, headings: [Str], rows: [List<Text>], numbers: [Int]) -> Text {
  if rows.is_empty() { return "" }
  alignments = List.filled_by(headings.size, column => if numbers.has(column) {
    unicode.Align.right
  } else {
    unicode.Align.left
  })

  var all: List<List<Text>> = [headings.map(heading => "{heading}")]
  all.extend(rows)
  "{title}\n" + unicode.format_table(all, alignments).lines().map(line => "  {line}\n").join("")
}
