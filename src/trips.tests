test "a closing time isn't part of the route" {
  expect route_of("7 out{each(" 06:00", " 6:30", "   99:99")}") == "7 out"
  expect route_of("R 6:00 7:00") == "R 6:00" and route_of("駅\t 7:00") == "駅\t"
}

test "any other name is its own route" {
  name = each(
    "R",
    "06:00",
    "R06:00",
    "R 6:0",
    "R 106:00",
    "R :00",
    "R 6:000",
    "R +6:00",
    "R 6:0a",
    "R 6:00 x",
    "R\t6:00",
    "R 6:00:00",
  )
  expect route_of(name) == name
}
