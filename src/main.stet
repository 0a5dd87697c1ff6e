// The command line. This is the only module that reads files or prints.
import cli
import io
import system
import time
import ./calendar { day_label }
import ./camp { Camp, Count, Period }
import ./forecast
import ./input
import ./ordering
import ./period
import ./plan { Plan }
import ./report
import ./sheet { Mistake }
import ./verdict { judge, will_last }

// Checks a camp's supply orders against its bookings. FOLDER holds the camp's CSV files. Exits with
// 0 if the stores last, 1 if the plan needs attention, and 2 if it couldn't be checked.
data Options {
  folder: cli.File,
  from: time.Date,   // the morning that the stock was counted
  to: time.Date?,    // the last day to check (default: the last booking or delivery)
  delay: Count = 3,  // try each delivery up to this many days late
  order: Bool,       // work out each order whose quantity is ?
}

Options is cli.Cli {
  folder as "FOLDER", from as "--from DATE", to as "--to DATE", delay as "--delay DAYS"
}

fn read_plan(options: Options) -> Plan {
  // Only the manager knows when the stock was counted, so every check starts on the day they give.
  claim if succeeds { result.period.first == options.from.day_number() }

  folder = options.folder.path()
  camp = input.read_camp(options.order, name => {
    io.read_text("{folder}/{name}") catch e { fail Mistake { message: "{e.unquoted()}" } }
  })

  days = period.choose(camp, options.from.day_number(), options.to?.day_number())
  plan = make_plan(camp, days)
  if not options.order { return plan }

  filled = ordering.fill(plan, options.delay) catch e {
    delivery = plan.camp.deliveries[e.delivery]
    item = plan.camp.items[e.item]
    fail Mistake {
      message: "{delivery.name}, due {day_label(delivery.due.day)}, would have to bring"
        + " more than a billion {item.unit} of {item.name}",
    }
  }

  make_plan(filled, days)
}

fn make_plan(camp: Camp, days: Period) -> Plan {
  Plan.new(camp, days) catch e {
    item = camp.items[e.item]
    fail Mistake { message: "{e.at.label()} needs more than a billion {item.unit} of {item.name}" }
  }
}

fn main() -> u8 {
  // For the plan that was read, it exits with 0 only if the stores last, and with 1 only if they
  // don't.
  claim every read_plan(asked) returned given {
    result == 2 or result == if will_last(given, forecast.run(given), asked.delay) { 0 } else { 1 }
  }

  options = cli.read<Options>("stores") catch e { return cli.report(e) }
  plan = read_plan(options) catch e {
    return io.report(2, "stores: {system.unquoted_line(e.message)}")
  }

  (on_time, trials, verdict) = judge(plan, options.delay)
  io.write_stdout(report.write(plan, on_time, trials, options.delay, verdict)) catch e {
    return io.report(2, "stores: the report was cut short: {e}")
  }

  if verdict.is_safe() { 0 } else { 1 }
}
