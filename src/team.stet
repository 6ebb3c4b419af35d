// A team's name, which is one to four ASCII letters or digits.

pub const width = 4

// `cell` has the name's bytes, after enough spaces to make four, as it's saved and printed.
pub type Team { pub readonly cell: u32 }

pub spec fn Team.is_named(self, name: [u8]) -> Bool {
  1 <= name.size <= width and every at in 0..width {
    @cell.le_bytes()[at] == (name.get(at - (width - name.size)) else ' ')
  }
}

pub fn Team.read(name: [u8]) -> Team? {
  claim if result is some(team) { team.is_named(name) }

  if not (1 <= name.size <= width) { return none }
  if not name.all(byte => byte.is_letter() or byte.is_digit()) { return none }

  var cell = [u8(' '); width]
  cell[width - name.size..].copy_from(name)
  Team { cell: cell.load_le32(0) }
}

pub fn Team.of_cell(cell: u32) -> Team? {
  bytes = cell.le_bytes()
  Team.read(bytes[bytes.skip(0, " ")..])
}

pub fn Team.name(self) -> Text { @cell.le_bytes().trim_start().utf8_lossy() }

test "a name is kept exactly" {
  name = each("A", "76", "bos", "BOS", "Gs09")
  team = Team.read(name) else panic("it's a name")
  expect team.name() == name and Team.of_cell(team.cell) == team
}

test "anything else is refused" {
  expect Team.read(each("", " ", " GS", "GS ", "L.A", "CELTS", "é")) is none
  expect Team.of_cell(each("    ", "GS  ", "G  S", "\tBOS").bytes.load_le32(0)) is none
}
