// The form of a file: the columns that are read, and what each holds. Any others are ignored.

pub type Presence =
  | key       // Every row fills it in.
  | required  // The header has it, but a row may leave it blank.
  | optional

// What a column holds decides whether a row could hide there, and helps to recognize one.
pub type Content =
  | telltale(fn(Str) -> Bool)  // Text that's known by its shape, which this function tests.
  | amount                     // A number or a duration. Anything else is refused.
  | name                       // A name, which could be any text.
  | remarks                    // Free text.

pub data Column { heading: Text, presence: Presence, content: Content }

// A second row is recognized by its keys, so they can't all be just any text.
pub data Form { columns: List<Column> }
  where columns.any(column => column.presence is :key and column.content is :telltale(_))

// Where the columns of a form stand in one file.
pub data Header {
  headings: List<Text>,
  columns: List<Column?>,  // This has none under a heading that's ignored.
  keys: List<(Size, Column)>,
}

pub fn Form.required_headings(self) -> List<Text> {
  @columns.filter(column => column.presence is not :optional).map(column => column.heading)
}

pub fn Form.header(self, headings: [Text]) -> Header {
  var header = Header { headings, columns: [], keys: [] }
  for at, heading in headings {
    column = @columns.first_where(known => known.heading == heading)
    header.columns.push(column)
    if column is some(key) and key.presence is :key { header.keys.push((at, key)) }
  }

  header
}
