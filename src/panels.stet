// The sizes that the two views share. Each has a list on the left, and a panel beside it.

pub const list_columns = 23

// The room for a line inside a panel that's this wide, border and all.
pub fn line_room(columns: Size) -> Int { columns - 2 }

// The room for its title, which has a space at each end too.
pub fn title_room(columns: Size) -> Int { columns - 4 }
