// So many pellets, of any colors, and so many caterpillars.
import ./cargo { Cargo }

pub data Stock { pellets: Int = 0, caterpillars: Int = 0 }

// How many there are of this kind.
pub fn Stock.of(self, cargo: Cargo) -> Int {
  if cargo.is_mud() { @pellets } else { @caterpillars }
}

pub fn Stock.add(edit self, cargo: Cargo, count: Int) {
  if cargo.is_mud() { @pellets += count } else { @caterpillars += count }
}
