// Which items of a list are in view, if there may not be room for them all.

// The items in `first..end`.
pub data Window { first: Size, end: Size }

// The chosen item is as near the middle as the list's ends allow, and is in view even with no room.
pub fn around(chosen: Size, items: Size, room: Int) -> Window {
  require chosen < items

  in_view = room.clamp(1, items)
  first = (chosen - in_view / 2).clamp(0, items - in_view)
  Window { first, end: first + in_view }
}
