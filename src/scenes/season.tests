// Types the model's generated seasons in as commands.
import server/scenarios { read_file, run_command }
import ../book { Action }
import ../main { output_of, with_tool }
import ../model { Cooperative, Hull, long_season, rows_of }
import ../units { Name }
import ./commands { agree }

fn away_option(away: [Name]) -> Text {
  if away.is_empty() { "" } else { " --away {away.map(name => "{name}").join(",")}" }
}

// What the bookkeeper would type to enter an action.
fn command_for(boat: Str, action: Action) -> Text {
  match action {
    :agreement(dated) => {
      terms = dated.agreement
      advances = terms.advances.map(portion => "{portion}")
      agree(
        boat,
        date: "{dated.date}",
        net: "{terms.net}",
        engine: "{terms.engine}",
        canoe: "{terms.canoe}",
        recovery: "{terms.recovery}",
        fuel: "{terms.fuel}",
        food: "{terms.food}",
        coin: "{terms.coin}",
        advances: advances,
      )
    }
    :trip(landing) => {
      var command = "trip {boat} --date {landing.date} --fuel {landing.fuel} --food {landing.food}"
      for hand in landing.crew { command.add(" --crew {hand.name}:{hand.parts}") }
      for cost in landing.other_costs { command.add(" --cost {cost.name}={cost.amount}") }
      for sale in landing.cash { command.add(" --cash {sale.name}={sale.amount}") }
      for sale in landing.credit { command.add(" --credit {sale.name}={sale.amount}") }
      command + away_option(landing.away)
    }
    :payment(payment) => {
      which = if payment.trip is some(number) { " --trip={number}" } else { "" }
      "pay {boat} {payment.buyer} {payment.amount} --date {payment.date}{which}"
        + away_option(payment.away)
    }
    :write_off(asked) => "write-off {boat} {asked.buyer} --trip={asked.trip} --date {asked.date}"
    :advance(cash) => "advance {boat} {cash.fisher} {cash.amount} --date {cash.date}"
    :repayment(cash) => "repay {boat} {cash.fisher} {cash.amount} --date {cash.date}"
    :handover(cash) => "hand-over {boat} {cash.fisher} {cash.amount} --date {cash.date}"
    :upkeep(upkeep) => "upkeep {boat} --date {upkeep.date}"
    :cancel(number) => "cancel {boat} {number}"
  }
}

test "a season that's typed as commands matches the model" (seed: u64) with scenarios {
  with_tool(() => {
    var cooperative = Cooperative()
    for (hull, step) in long_season(seed) {
      (action, expected) = cooperative.take_step(hull, step)
      before = read_file("catch.book")
      result = run_command(command_for(hull.name, action))
      if expected is some(rows) {
        expect result.exit_code == 0 and rows_of(result.stdout) == rows
        warning = cooperative.warning(hull, step).map(words => "catchshare: warning: {words}\n")
        expect result.stderr == (warning else "")
      } else {
        expect result.exit_code == 1 and result.stdout == "" and read_file("catch.book") == before
        expect not result.stderr.contains("warning")
      }
    }

    expected = Hull.all.flat_map(hull => cooperative.status(hull) else [])
    expect rows_of(output_of("status")) == expected
  })
}
