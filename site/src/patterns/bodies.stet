// The family, undressed. They all have the same build, so any garment fits any of them.
import ../geometry/pen { both_sides, cloud, line, lines, oval, symmetric }
import ../geometry/sheet { Part }
import ../rules/cast { Animal }
import ./panel { Panel, Piece }

table fur(animal: Animal) -> Literal {
  :donkey => "#e2dcec"
  :pig    => "#ffd9e0"
  :goat   => "#fff3dd"
  :sheep  => "#f9e3f4"
  :rabbit => "#ffe5d6"
}

pub fn body(animal: Animal, part: Part) -> Panel {
  match part {
    :trunk => trunk(animal)
    :head => head(animal)
    :left_arm | :right_arm => Panel {
      pieces: [
        Piece(symmetric("M 0 -13 Q 13 -13 13 2 L 11 80 Q 18 104 0 107"), color: fur(animal)),
      ],
      seams: lines("M 0 106 L 0 95"),
    }
  }
}

fn trunk(animal: Animal) -> Panel {
  outline = symmetric(
    "M 0 -204 L 22 -202 Q 48 -196 55 -168 Q 72 -120 62 -84 Q 57 -66 49 -56"
      + " L 44 -20 Q 58 -14 55 0 L 13 0 L 11 -44 Q 8 -51 0 -51"
  )
  Panel {
    behind: [Piece(tail(animal), color: fur(animal))],
    pieces: [Piece(outline, color: fur(animal))],
    seams: both_sides("M 36 0 L 35 -10") + lines(tummy(animal)),
  }
}

fn tail(animal: Animal) -> pen.Line {
  match animal {
    :donkey =>
      line("M -56 -88 Q -80 -84 -82 -56 Q -94 -40 -82 -26 Q -68 -38 -74 -56 Q -72 -74 -52 -76")
    :pig => cloud(-68.0, -76.0, 9.0, 5.0, 3, 5.0)
    :goat => line("M 54 -86 Q 72 -84 82 -98 Q 86 -68 52 -66")
    :sheep => cloud(66.0, -68.0, 11.0, 13.0, 6, 4.0)
    :rabbit => cloud(68.0, -70.0, 16.0, 16.0, 8, 4.0)
  }
}

table tummy(animal: Animal) -> Str {
  :sheep => "M -26 -140 Q -18 -128 -10 -140 M 14 -116 Q 22 -104 30 -116 M -30 -92 Q -22 -80 -14 -92"
  :goat  => "M -10 -150 L -5 -142 L 0 -150 L 5 -142 L 10 -150 M -3 -90 Q 0 -85 3 -90"
  else   => "M -4 -92 Q 0 -85 4 -92"
}

fn head(animal: Animal) -> Panel {
  match animal {
    :donkey => donkey_head()
    :pig => pig_head()
    :goat => goat_head()
    :sheep => sheep_head()
    :rabbit => rabbit_head()
  }
}

fn pair(data: Str, color: Literal) -> List<Piece> {
  both_sides(data).map(outline => Piece(outline, color: color))
}

fn donkey_head() -> Panel {
  skull = symmetric("M 0 -92 Q 42 -92 42 -52 Q 41 -42 38 -34 Q 54 10 0 10")
  spectacles =
    both_sides("M 0 -58 L 4 -58 Q 4 -72 19 -72 Q 34 -72 34 -57 Q 34 -42 19 -42 Q 4 -42 4 -58")
  Panel {
    behind: pair("M 16 -84 Q 26 -138 66 -150 Q 70 -104 38 -72", fur(:donkey))
      + [Piece(cloud(0.0, -99.0, 15.0, 13.0, 7, 4.0))],
    pieces: [Piece(skull, color: fur(:donkey))],
    seams: spectacles + both_sides("M 13 -28 L 15 -25 M 37 -31 Q 20 -38 0 -37 M 34 -92 L 53 -128"),
  }
}

fn pig_head() -> Panel {
  skull = symmetric("M 0 -92 Q 44 -92 52 -50 Q 64 4 0 6")
  Panel {
    behind: pair("M 16 -88 Q 40 -118 66 -108 Q 66 -80 46 -62", "#ffb9c0"),
    pieces: [Piece(skull, color: fur(:pig)), Piece(oval(0.0, -33.0, 20.0, 12.0), color: "#ffb9c0")],
    seams: both_sides("M 7 -36 L 7 -30"),
  }
}

fn goat_head() -> Panel {
  skull = symmetric("M 0 -92 Q 42 -92 43 -56 Q 42 -36 31 -14 Q 24 6 0 6")
  beard = line("M -15 0 L -13 17 L -6 12 L 0 22 L 6 12 L 13 17 L 15 0")
  Panel {
    behind: pair("M 8 -88 Q 12 -142 58 -136 Q 32 -120 31 -82", "#f7c98b")
      + pair("M 36 -74 Q 72 -80 84 -48 Q 56 -40 38 -54", fur(:goat))
      + [Piece(beard)],
    pieces: [Piece(skull, color: fur(:goat))],
    seams: lines("M -8 -33 L 0 -26 L 8 -33 M 0 -26 L 0 -20") + both_sides("M 50 -63 L 68 -56"),
  }
}

fn sheep_head() -> Panel {
  face = symmetric("M 0 -80 Q 38 -82 38 -48 Q 36 6 0 6")
  Panel {
    behind: [Piece(cloud(0.0, -60.0, 48.0, 42.0, 11, 9.0), color: fur(:sheep))]
      + pair("M 36 -56 Q 72 -58 78 -26 Q 48 -20 34 -40", "#ffe6d2"),
    pieces: [Piece(face, color: "#ffe6d2")],
    seams: lines(
      "M -6 -32 L 0 -27 L 6 -32 M 0 -27 L 0 -21 M -22 -92 Q -14 -100 -8 -91 M 10 -94 Q 18 -100 23 -90"
    ) + both_sides("M 38 -56 Q 50 -57 57 -53 M 46 -43 L 64 -35"),
  }
}

fn rabbit_head() -> Panel {
  skull = symmetric("M 0 -92 Q 42 -92 45 -52 Q 66 2 0 6")
  ears = lines(
    "M -32 -80 Q -56 -160 -28 -164 Q -2 -160 -6 -86"
      + " M 6 -86 Q 4 -150 34 -152 Q 70 -148 78 -112 Q 54 -108 40 -124 Q 40 -100 32 -80"
  )
  Panel {
    behind: ears.map(ear => Piece(ear, color: fur(:rabbit))),
    pieces: [Piece(skull, color: fur(:rabbit))],
    seams: both_sides("M 30 -30 L 62 -36 M 30 -23 L 62 -18 M 0 -30 L 0 -21"),
    trim: lines("M -4 -33 L 4 -33 M -21 -102 L -27 -144 M 21 -102 L 25 -132"),
  }
}
