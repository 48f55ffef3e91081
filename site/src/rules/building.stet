// `width` is the number of inlets along the top, and `reach` is how many junctions the hardest
// chain of reasoning crosses.
pub table Building | title: Str   | width: Int | rows: Int | has_side_inlets: Bool | reach: Int {
  cottage          | "Cottage"    | 4          | 3         | false                 | 1
  guesthouse       | "Guesthouse" | 5          | 4         | false                 | 2
  hotel            | "Hotel"      | 6          | 4         | true                  | 3
  tower            | "Tower"      | 5          | 5         | true                  | 4
}

pub fn Building.last_column(self) -> Int { 2 * (@width - 1) }

pub const last_number = 9999

pub type Number = Int where 1 <= it <= last_number, "Choose a number from 1 to 9999."

// An address is the seed of a puzzle, so it gives everyone the same one.
pub data Address { building: Building = :cottage, number: Number = 1 }

pub fn Address.slug(self) -> Text { "{@building.name}-{@number}" }

pub fn Address.title(self) -> Text { "{@building.title} No. {@number}" }

pub fn parse_address(slug: Str) -> Address? {
  (name, some(digits)) = slug.cut('-') else return none
  Address { building: try Building.from_name(name), number: try Number.of(try digits.to_int()) }
}

pub fn Address.next_door(self) -> Address { Address { ..self, number: @number % last_number + 1 } }
