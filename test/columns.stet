// Reads columns of routes.csv and calls.csv, for the scripts here and for the tests in src/.
import csv

// A rejected call's cell is blank, and adds nothing.
pub fn sum_of_on(sheet: Str) -> Int { column(sheet, "on").filter_map(cell => cell.to_int()).sum() }

pub fn crowded_column(sheet: Str) -> List<Int> {
  column(sheet, "crowded_trips").map(cell => cell.to_int() else panic("it isn't a number"))
}

fn column(sheet: Str, name: Str) -> List<Text> {
  rows = csv.rows(sheet, ',')
  at = rows[0].find(name) else panic("there's no such column")
  rows[1..].map(row => copy row[at])
}
