// The reports' columns, in order. A cell is at its column's position, as in
// `row[Int(MapColumn.file)]`, and the headers are written from the columns' names.

pub type MapColumn = line | items | file | status | character | language | delivery | text
pub type UnusedColumn = file | reason | character | language | delivery | text

// A recording list starts with the take log's columns, so that its rows can be filled in and pasted
// there. It's only named, with the last two, under --audio. new-takes.csv never has those.
pub type ListColumn = file | status | character | language | delivery | text | lines | save_as | why

pub const map_width = MapColumn.all.size
pub const unused_width = UnusedColumn.all.size
pub const list_width = Int(ListColumn.save_as)
pub const named_list_width = ListColumn.all.size

pub const map_header = header_of(MapColumn.all.map(column => column.name))
pub const unused_header = header_of(UnusedColumn.all.map(column => column.name))
pub const list_header = list_header_of(list_width)
pub const named_list_header = list_header_of(named_list_width)
pub const unknown_header = header_of(["file"])

// Excel needs the byte-order mark to show accents.
fn list_header_of(width: Size) -> Text {
  "\u{feff}" + header_of(ListColumn.all[..width].map(column => column.name))
}

fn header_of(names: [Str]) -> Text { names.join(",").replace("_", " ") + "\n" }
