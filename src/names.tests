test "a name is whole if it fits, and otherwise loses its middle" {
  expect shorten("MTA NYCT_7101", 13) == "MTA NYCT_7101"
  expect shorten("MTA NYCT_7101", 12) == "MTA N…T_7101"
  expect shorten("MTA NYCT_7101", each(7, 0, -1)) == "MTA…101"
}
