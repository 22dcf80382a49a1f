import ../geometry/point { Point }
import ../rules/leash { Leash }

// How far a head that has these ears reaches to each side of the collar, and above it.
pub table Ears | half_width: F64 | height: F64 {
  floppy       | 31.0            | 42.0
  long         | 32.0            | 42.0
  pointed      | 23.0            | 54.0
  tall         | 26.0            | 60.0
  folded       | 29.0            | 42.0
  puffs        | 37.0            | 58.0
}

pub type Marking = plain | blaze | spots | cheeks | mask | beard | brows | topknot

// The accent is the color of a dog's chest and markings.
pub table Breed | title: Str | ears: Ears | marking: Marking | size: F64 | coat: Literal
    | ear_color: Literal | accent: Literal | muzzle: Literal {
  beagle    | "beagle"           | :floppy  | :blaze   | 1.0  | "#d99a4e" | "#8a5129" | "#fff8ea" | "#fff8ea"
  dalmatian | "Dalmatian"        | :floppy  | :spots   | 1.08 | "#fffdf7" | "#3b3438" | "#fffdf7" | "#fffdf7"
  dachshund | "dachshund"        | :long    | :brows   | 0.88 | "#a85a2c" | "#74381a" | "#dc9a5c" | "#dc9a5c"
  shiba     | "shiba"            | :pointed | :cheeks  | 0.98 | "#eb9a43" | "#eb9a43" | "#fff3dc" | "#fff3dc"
  poodle    | "poodle"           | :puffs   | :topknot | 1.0  | "#f7dcc8" | "#fff1e6" | "#fff1e6" | "#fff1e6"
  husky     | "husky"            | :pointed | :mask    | 1.1  | "#7c8794" | "#5b6572" | "#fbfbfa" | "#fbfbfa"
  scottie   | "Scottie"          | :tall    | :beard   | 0.9  | "#5c5864" | "#4a4650" | "#a39fab" | "#a39fab"
  corgi     | "corgi"            | :tall    | :blaze   | 0.94 | "#e8a253" | "#e8a253" | "#fffaf0" | "#fffaf0"
  bernard   | "Saint Bernard"    | :long    | :blaze   | 1.18 | "#b0693a" | "#4f3426" | "#fffaf0" | "#fffaf0"
  pug       | "pug"              | :folded  | :plain   | 0.88 | "#ebcf9f" | "#54433c" | "#f6e4c2" | "#7a655a"
  westie    | "Westie"           | :pointed | :beard   | 0.88 | "#fbf6ea" | "#fbf6ea" | "#ffffff" | "#ffffff"
  retriever | "golden retriever" | :floppy  | :plain   | 1.1  | "#ecbb63" | "#d4963c" | "#f8dc9f" | "#f8dc9f"
}

// Whether an offset from the collar is in the box round a dog's head, or round its body and tail.
pub fn Breed.covers(self, offset: Point) -> Bool {
  Point { x, y } = offset / @size
  if y < 0.0 {
    x.abs() <= @ears.half_width and -y <= @ears.height
  } else {
    -27.0 <= x <= 38.0 and y <= 42.0
  }
}

// The breeds are listed in the same order as the leashes.
pub fn breed_on(leash: Leash) -> Breed { Breed.all[Int(leash)] }

expect Breed.all.size == Leash.all.size
