// The command's report and exit codes. The tests in command/ run it too, a subject to a file.
import server/scenarios { CommandResult }
import ./command/sheets { Sheets, run, three_dinners }

test "a sound plan passes" with scenarios {
  expect three_dinners.check("--delay 0") == CommandResult {
    stdout: """
      Checked 7 meals from Mon 1 Mar 2027 to Wed 3 Mar 2027.
      Diets: standard.

      Stock, with every delivery on time
        Item   Unit  Opening  Delivered  Eaten  Spoiled  Left
        beef   g         800        400  1,200        0     0
        beans  tin         0          0      0        0     0

      The stores will last if every delivery is on time.

      """,
  }
}

test "input that can't be checked exits with 2, and prints no report" with scenarios {
  expect run(three_dinners.files(), "nowhere --from 2027-03-01") == CommandResult {
    exit_code: 2,
    stderr: "stores: nowhere/storage.csv: no such file or folder\n",
  }

  greedy = Sheets { ..three_dinners, menus: ["daily,lunch,all,beef,1000000000"] }
  expect greedy.check("--delay 0") == CommandResult {
    exit_code: 2,
    stderr: "stores: Tue 2 Mar 2027 lunch needs more than a billion g of beef\n",
  }

  expect run(three_dinners.files(), "camp --from soon").exit_code == 2
}
