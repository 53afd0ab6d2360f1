// Reads columns of routes.csv and calls.csv, for the scripts here and for the tests in src/.
import csv

// This is a failure and not a panic, since the thorough tests damage files on purpose.
pub type BadSheet = no_header | no_such_column | short_row | not_a_number

// A rejected call's cell is blank, and adds nothing.
pub fn sum_of_on(sheet: Str) -> Int { column(sheet, "on").filter_map(cell => cell.to_int()).sum() }

pub fn crowded_column(sheet: Str) -> List<Int> {
  column(sheet, "crowded_trips").map(cell => cell.to_int() else fail BadSheet.not_a_number)
}

fn column(sheet: Str, name: Str) -> List<Text> {
  rows = csv.rows(sheet, ',')
  header = rows.first() else fail BadSheet.no_header
  at = header.find(name) else fail BadSheet.no_such_column
  rows[1..].map(row => copy (row.get(at) else fail BadSheet.short_row))
}
