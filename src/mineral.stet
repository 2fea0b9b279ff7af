// The minerals that can seep into a slab, and which of them grow on each other.

pub table Family | title: Str {
  oxide          | "oxide"
  copper         | "copper"
  cobalt         | "cobalt"
}

pub table Mineral | title: Str  | family: Family {
  manganese       | "Manganese" | :oxide
  rust            | "Rust"      | :oxide
  ochre           | "Ochre"     | :oxide
  malachite       | "Malachite" | :copper
  azurite         | "Azurite"   | :copper
  erythrite       | "Erythrite" | :cobalt
}

// Returns whether growth of this mineral lets a particle of `other` stick to it.
pub fn Mineral.accepts(self, other: Mineral) -> Bool { @family == other.family }

test "growth accepts its own family, and no other" {
  accepted = Mineral.all.map(growth => Mineral.all.count(other => growth.accepts(other)))
  expect accepted == [3, 3, 3, 2, 2, 1]
  expect Mineral.manganese.accepts(:ochre) and Mineral.azurite.accepts(:malachite)
  expect not Mineral.rust.accepts(:malachite)
}
