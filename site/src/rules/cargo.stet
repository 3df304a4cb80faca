// The things that a mother can carry.

pub table Clay | label: Str   | hex: u32 {
  terracotta   | "Terracotta" | 0xc2512b
  ochre        | "Ochre"      | 0xe0a030
  chalk        | "Chalk"      | 0xf3e9d6
  slate        | "Slate"      | 0x46709c
  plum         | "Plum"       | 0x7a3f66
}

pub type Cargo = pellet(Clay) | caterpillar

pub fn Cargo.is_mud(self) -> Bool { self is :pellet(_) }
