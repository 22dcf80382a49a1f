import json { Json }

// The walker owns twelve leashes. Each has a color of its own, and always goes to the same dog.
pub table Leash | dog: Str {
  red           | "Biscuit"
  blue          | "Domino"
  yellow        | "Frank"
  green         | "Mochi"
  pink          | "Duchess"
  violet        | "Juno"
  orange        | "Angus"
  teal          | "Waffles"
  white         | "Bruno"
  lime          | "Pickle"
  wine          | "Snowy"
  sky           | "Maple"
}

pub Leash is Json

pub const leash_count = 12

expect Leash.all.size == leash_count

// What this leash becomes when two leashes swap places.
pub fn Leash.swapped(self, one: Leash, other: Leash) -> Leash {
  if self == one { other } else if self == other { one } else { self }
}
