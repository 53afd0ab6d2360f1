// The feed's format, which is CSV with one line for each call that a bus makes at a stop.
import csv
import ./counts { Count, People }
import ./runs { Call }

const header = "vehicle,trip,stop,on,off,empty"

// `ends_empty` says that nobody was aboard once these people had got on and off.
pub data Report { vehicle: Text, call: Call, ends_empty: Bool }

pub table Problem | message: Str {
  not_utf8        | "it isn't UTF-8"
  not_csv         | "it isn't valid CSV"
  wrong_cells     | "expected vehicle,trip,stop,on,off,empty"
  blank_name      | "the vehicle, trip or stop is blank"
  bad_count       | "expected a count from 0 to 65535 for each door"
  doors_differ    | "on and off have different numbers of doors"
  bad_empty       | "empty must be yes, no or blank"
}

// Returns none for a blank line or a header.
pub fn parse_line(line: [u8]) -> Report? {
  text = line.utf8() else fail Problem.not_utf8
  rows = csv.rows(text.trim(), ',') catch _ { fail Problem.not_csv }
  row = try rows.first()
  cells = row.map(cell => copy cell.trim())
  if cells.join(",").equals_no_case_ascii(header) { return none }

  [vehicle, trip, stop, ons, offs, empty] = cells else fail Problem.wrong_cells
  if vehicle.is_empty() or trip.is_empty() or stop.is_empty() { fail Problem.blank_name }

  call = Call { trip, stop, doors: parse_doors(ons, offs) }
  Report { vehicle, call, ends_empty: parse_empty(empty) }
}

fn parse_doors(on_cell: Str, off_cell: Str) -> List<Count> {
  ons = parse_counts(on_cell)
  offs = parse_counts(off_cell)
  if ons.size != offs.size { fail Problem.doors_differ }
  List.filled_by(ons.size, door => Count { on: ons[door], off: offs[door] })
}

fn parse_counts(cell: Str) -> List<People> {
  if cell.is_empty() { fail Problem.bad_count }

  var by_door = List<People>()
  for word in cell.words() {
    number = word.parse_digits(10) else fail Problem.bad_count
    people = u16.of(number) else fail Problem.bad_count
    by_door.push(people)
  }

  by_door
}

fn parse_empty(cell: Str) -> Bool {
  match cell.lower_ascii() {
    "yes" => true
    "no" | "" => false
    else => fail Problem.bad_empty
  }
}
