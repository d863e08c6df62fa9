// Who is in the family, and what is in their wardrobe.

// They stand in this order, from left to right.
pub table Animal | title: Str    | whose: Str | about: Str {
  donkey         | "Granny Bray" | "her"      | "Forgets nothing."
  pig            | "Uncle Boris" | "his"      | "Means well, loudly."
  goat           | "Gordon"      | "his"      | "The goat. A hugger."
  sheep          | "Aunt Maud"   | "her"      | "Has never had a stain."
  rabbit         | "Little Pip"  | "her"      | "Small, and keeping a list."
}

pub table Shelf | title: Str {
  undies        | "Undies"
  clothes       | "Clothes"
  coats         | "Coats"
  lace          | "Lace"
  hats          | "Hats"
  trimmings     | "Trimmings"
}

pub table Garment | title: Str    | shelf: Shelf {
  vest            | "vest"        | :undies
  long_johns      | "long johns"  | :undies
  bloomers        | "bloomers"    | :undies
  socks           | "socks"       | :undies
  t_shirt         | "T-shirt"     | :clothes
  jumper          | "jumper"      | :clothes
  frock           | "frock"       | :clothes
  dungarees       | "dungarees"   | :clothes
  trousers        | "trousers"    | :clothes
  tutu            | "tutu"        | :clothes
  poncho          | "poncho"      | :clothes
  overcoat        | "overcoat"    | :coats
  cardigan        | "cardigan"    | :coats
  bathrobe        | "bathrobe"    | :coats
  lace_blouse     | "lace blouse" | :lace
  lace_skirt      | "lace skirt"  | :lace
  lace_cap        | "lace cap"    | :lace
  top_hat         | "top hat"     | :hats
  bobble_hat      | "bobble hat"  | :hats
  sun_hat         | "sun hat"     | :hats
  nightcap        | "nightcap"    | :hats
  mittens         | "mittens"     | :trimmings
  scarf           | "scarf"       | :trimmings
  bow_tie         | "bow tie"     | :trimmings
  bracelets       | "bracelets"   | :trimmings
  boa             | "feather boa" | :trimmings
}

pub fn Garment.is_hat(self) -> Bool { @shelf == :hats or self == :lace_cap }

// Anything that dye can meet.
pub type Thing = fur(Animal) | garment(Garment)

pub type Material = fur | cloth | brass

pub fn Thing.material(self) -> Material {
  match self {
    :fur(_) => :fur
    :garment(:bracelets) => :brass
    :garment(_) => :cloth
  }
}

pub fn Thing.name(self) -> Str {
  match self {
    :fur(animal) => animal.name
    :garment(garment) => garment.name
  }
}

pub fn Thing.is_coat(self) -> Bool { self is :garment(garment) and garment.shelf == :coats }

pub const thing_count = Animal.all.size + Garment.all.size

// Things are numbered with the furs first.
pub fn Thing.index(self) -> Int {
  match self {
    :fur(animal) => Int(animal)
    :garment(garment) => Animal.all.size + Int(garment)
  }
}

pub fn Thing.at(index: Int) -> Thing {
  require 0 <= index < thing_count
  claim result.index() == index

  if index < Animal.all.size {
    :fur(Animal.all[index])
  } else {
    :garment(Garment.all[index - Animal.all.size])
  }
}
