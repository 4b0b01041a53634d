// Three teams share 12 machines for a week. Two are busy most days, and the third needs almost
// nothing until its deadline.
import fairshares { Pool, Units }

const teams: List<Text> = ["web", "data", "film"]

const week: List<(Text, [Units; 3])> = [
  ("Mon", [7, 6, 0]),
  ("Tue", [6, 6, 1]),
  ("Wed", [8, 5, 0]),
  ("Thu", [6, 7, 12]),
  ("Fri", [7, 6, 12]),
]

fn print_row(label: Str, cells: [Text]) {
  Console.print(label.pad_end(7) + cells.map(cell => cell.pad_start(10)).join(""))
}

fn main() {
  var pool = Pool.new(12)
  for team in teams { pool.add_user(team, guarantee: 2, credit: 10) }

  print_row("", teams)
  for (day, wanted) in week {
    var demands = Map<Text, Units>()
    for at, team in teams { demands[team] = wanted[at] }
    shares = pool.run_round(demands)
    print_row(day, shares.map((team, share) => "{share.units} of {demands[team]}"))
  }

  print_row("total", pool.accounts.map((_, account) => "{account.totals.units}"))
  print_row("afresh", pool.accounts.map((_, account) => "{account.totals.afresh}"))
  print_row("credit", pool.accounts.map((_, account) => "{account.credit}"))
}
