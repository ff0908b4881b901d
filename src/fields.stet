// The quantities that each cell has, such as pressure. The broker never interprets their values.
import ./grid { CellSize }

const max_fields = 64
const max_name_size = 32
const name_letters = ascii_set_where(c => c is 'a'..='z' | '0'..='9' | '_')

pub data Field { number: u8, cell_size: CellSize }

// `text` names them, in the setting's form.
pub type Fields { pub readonly text: Text, cell_sizes: List<CellSize> }
  where 1 <= cell_sizes.size <= max_fields

// What a broker has if no fields are named.
pub fn single(cell_size: CellSize) -> Fields {
  Fields { text: "value:{cell_size}", cell_sizes: [cell_size] }
}

// Reads a setting such as "pressure:8,water:4".
pub fn parse(setting: Str) -> Fields? {
  var sizes = Map<Text, CellSize>()
  for entry in setting.split(',') {
    (name, size) = entry.cut(':')
    if not is_name(name) or sizes.has(name) or sizes.size == max_fields { return none }
    sizes[name] = try CellSize.of(try (try size).parse_digits(10))
  }

  Fields { text: sizes.map((name, size) => "{name}:{size}").join(","), cell_sizes: sizes.values() }
}

fn is_name(name: Str) -> Bool {
  1 <= name.size <= max_name_size and name.bytes.all(letter => name_letters.has(letter))
}

pub fn Fields.count(self) -> Int { @cell_sizes.size }

pub fn Fields.get(self, number: u8) -> Field? {
  Field { number, cell_size: try @cell_sizes.get(Int(number)) }
}

pub fn Fields.first(self) -> Field { Field { number: 0, cell_size: @cell_sizes[0] } }
