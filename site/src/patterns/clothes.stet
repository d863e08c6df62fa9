// The wardrobe's drawings. A garment has a panel for each part of the body that it covers.
import ../geometry/pen { Line, both_sides, cloud, line, lines, oval, symmetric }
import ../geometry/plane { Point }
import ../rules/cast { Garment }
import ./panel { Panel, Piece }

// The tops share these shoulders, and a coat's are a little wider, so that it hides any of them.
const shoulders = "M 0 -188 Q 18 -190 24 -205 Q 51 -198 58 -168"
const coat_shoulders = "M 0 -208 L 26 -208 Q 55 -201 62 -168 Q 72 -142 74 -112"

// What a coat lays bare when it flies open.
pub const coat_front = "M 0 -230 L 24 -230 L 26 -196 Q 68 -140 62 8 L 0 8"

// A panel of one symmetric piece. All three are given by their right halves.
fn plain(outline: Str, seams: Str = "", trim: Str = "") -> Panel {
  Panel { pieces: [Piece(symmetric(outline))], seams: both_sides(seams), trim: both_sides(trim) }
}

fn buttons(x: F64, heights: [F64]) -> List<Line> { heights.map(y => oval(x, y, 2.5, 2.5)) }

// Rows of holes in the shape of flowers. Each row is given by its height and how many it has.
fn lace(outline: Str, rows: [(F64, Int)]) -> Panel {
  holes = rows.flat_map(((y, count)) => {
    List.filled_by(count, i => cloud(24.0 * F64(i) - 12.0 * F64(count - 1), y, 5.0, 5.0, 6, 4.5))
  })

  Panel { pieces: [Piece(symmetric(outline), holes: holes)] }
}

pub fn trunk(garment: Garment) -> Panel {
  match garment {
    :vest => plain(
      "M 0 -172 Q 20 -174 22 -204 L 38 -200 Q 40 -164 60 -156 Q 73 -116 64 -72 Q 32 -64 0 -64",
      trim: "M 0 -166 Q 24 -168 28 -198",
    )
    :long_johns => Panel {
      ..plain(
        shoulders + " Q 75 -120 65 -84 L 52 -54 L 48 -18 L 9 -18 L 8 -44 L 0 -48",
        seams: "M 10 -26 L 48 -26",
      ),
      trim: buttons(0.0, [-168.0, -146.0, -124.0, -102.0]),
    }
    :bloomers => plain(
      "M 0 -100 L 67 -104 Q 80 -58 52 -40 L 56 -30 L 6 -30 L 9 -40 L 0 -48",
      trim: "M 10 -40 L 51 -40 M 0 -92 Q 18 -104 14 -86 L 0 -92",
    )
    :socks => Panel {
      pieces: both_sides("M 8 -46 L 51 -48 L 48 -22 Q 63 -16 58 3 L 10 3").map(sock => Piece(sock)),
      trim: both_sides("M 11 -38 L 48 -39"),
    }
    :t_shirt =>
      plain(shoulders + " Q 72 -124 68 -74 Q 34 -68 0 -68", trim: "M 0 -181 Q 22 -183 30 -199")
    :jumper => plain(
      shoulders + " Q 77 -116 66 -76 L 63 -60 L 0 -58",
      seams: "M 0 -73 L 65 -75 M 10 -72 L 10 -60 M 28 -72 L 28 -60 M 46 -73 L 46 -61",
    )
    :frock => plain(
      shoulders + " L 67 -126 Q 82 -84 88 -38 Q 74 -24 58 -34 Q 44 -20 29 -32 Q 14 -20 0 -31",
      seams: "M 0 -186 Q 18 -160 34 -198",
      trim: "M 0 -124 L 65 -127",
    )
    :dungarees => plain(
      "M 0 -160 L 22 -160 L 24 -204 L 37 -200 L 37 -150 Q 42 -118 68 -116 Q 70 -80 56 -54 L 53 -16 L 7 -16 L 6 -44 L 0 -47",
      seams: "M 0 -142 L 18 -142 Q 20 -114 0 -114 M 8 -26 L 53 -26",
      trim: "M 29 -157 L 31 -155",
    )
    :trousers => plain(
      "M 0 -108 L 68 -112 Q 70 -80 57 -54 L 54 -14 L 6 -14 L 6 -44 L 0 -47",
      seams: "M 0 -98 L 0 -72 M 42 -98 Q 46 -80 64 -80",
      trim: "M 0 -100 L 66 -104",
    )
    :tutu => plain(
      "M 0 -108 L 66 -112 L 93 -76 L 76 -72 L 78 -54 L 56 -60 L 48 -42 L 30 -56 L 16 -38 L 0 -54",
      seams: "M 22 -92 L 27 -70 M 48 -94 L 57 -76",
      trim: "M 0 -101 L 68 -105",
    )
    :poncho => plain(
      coat_shoulders + " L 92 -86 L 0 -28",
      trim: "M 0 -46 L 12 -64 L 26 -60 L 36 -80 L 52 -76 L 62 -96 L 76 -92",
    )
    :overcoat => Panel {
      ..plain(
        coat_shoulders + " L 82 -32 L 0 -28",
        seams: "M 0 -30 L 0 -160 L 34 -178 L 26 -204 M 36 -84 L 62 -86",
      ),
      trim: buttons(12.0, [-140.0, -112.0, -84.0]),
    }
    :cardigan => Panel {
      ..plain(
        coat_shoulders + " Q 75 -80 68 -56 L 0 -54",
        seams: "M 0 -56 L 0 -156 L 26 -204 M 28 -102 L 54 -102 Q 56 -76 41 -76 Q 26 -76 28 -102",
      ),
      trim: buttons(9.0, [-138.0, -118.0, -98.0, -78.0]),
    }
    :bathrobe => plain(
      coat_shoulders + " L 78 -14 L 0 -12",
      seams: "M 0 -14 L 0 -128 L 38 -200",
      trim: "M 72 -110 L 0 -106 Q 30 -132 24 -104 L 0 -106 L 18 -70",
    )
    :lace_blouse => lace(
      shoulders + " Q 74 -124 70 -66 Q 58 -52 47 -63 Q 35 -50 23 -62 Q 12 -50 0 -62",
      [(-168.0, 3), (-146.0, 4), (-124.0, 5), (-102.0, 4), (-80.0, 5)],
    )
    :lace_skirt => lace(
      "M 0 -110 L 68 -114 Q 82 -74 86 -28 Q 72 -14 57 -26 Q 43 -12 29 -25 Q 14 -12 0 -25",
      [(-92.0, 5), (-68.0, 6), (-44.0, 5)],
    )
    :scarf => scarf()
    :bow_tie =>
      plain("M 0 -182 L 8 -180 L 38 -196 L 38 -152 L 8 -167 L 0 -165", trim: "M 7 -178 L 7 -169")
    :boa => boa()
    else => Panel {}
  }
}

fn scarf() -> Panel {
  outline =
    line("M -36 -208 L 36 -208 Q 46 -186 34 -174 L 42 -96 L 8 -92 L 6 -166 Q -50 -164 -36 -208")
  Panel { pieces: [Piece(outline)], trim: lines("M 11 -103 L 38 -106 M 11 -112 L 37 -115") }
}

fn boa() -> Panel {
  Panel {
    behind: [-36.0, 36.0].map(x => Piece(cloud(x, -138.0, 8.0, 46.0, 13, 8.0), color: "#ffc9e6")),
    pieces: [Piece(cloud(0.0, -190.0, 42.0, 13.0, 13, 8.0), color: "#ffc9e6")],
    trim: both_sides("M 32 -152 L 36 -144 L 41 -152 M 32 -122 L 36 -114 L 41 -122"),
  }
}

pub fn sleeve(garment: Garment) -> Panel {
  match garment {
    :t_shirt => plain("M 0 -16 Q 16 -16 17 2 L 18 42 L 0 43")
    :frock => plain("M 0 -18 Q 32 -12 16 32 L 0 33", trim: "M 0 27 L 15 26")
    :long_johns | :jumper => plain("M 0 -16 Q 16 -16 17 2 L 15 82 L 0 83", seams: "M 0 74 L 15 73")
    :overcoat | :cardigan => plain("M 0 -19 Q 20 -19 20 2 L 20 86 L 0 87", seams: "M 0 74 L 19 73")
    :bathrobe => plain("M 0 -19 Q 20 -19 20 2 L 26 86 L 0 88", trim: "M 0 78 L 23 77")
    :lace_blouse => lace("M 0 -16 Q 17 -16 17 2 L 19 80 Q 10 90 0 81", [
      (2.0, 1), (23.0, 1), (44.0, 1), (65.0, 1),
    ])
    :mittens => Panel {
      pieces: [
        Piece(line("M -16 68 L 16 68 L 16 80 Q 36 84 20 98 Q 18 116 0 116 Q -24 114 -16 68")),
      ],
      trim: lines("M -14 76 L 14 76"),
    }
    :bracelets => Panel { pieces: bracelet_tops.map(bracelet) }
    else => Panel {}
  }
}

// These are measured down the arm, from the shoulder.
const bracelet_tops = [20, 42, 64]
const bracelet_height = 12

fn bracelet(top: Int) -> Piece {
  (middle, bottom) = (top + bracelet_height / 2, top + bracelet_height)
  outline = symmetric("M 0 {top} L 14 {top} Q 21 {middle} 14 {bottom} L 0 {bottom}")
  Piece(outline, color: "#ffc531")
}

// The middle of each gap between one bracelet and the next.
pub const bracelet_gaps = List.filled_by(bracelet_tops.size - 1, i => {
  Point(0.0, F64(bracelet_tops[i] + bracelet_height + bracelet_tops[i + 1]) / 2.0)
})

expect bracelet_gaps == [Point(0.0, 37.0), Point(0.0, 59.0)]

pub fn hat(garment: Garment) -> Panel {
  match garment {
    :top_hat => plain(
      "M 0 -152 L 38 -150 L 33 -88 L 56 -90 Q 62 -74 44 -72 L 0 -72",
      trim: "M 0 -90 L 31 -91",
    )
    :bobble_hat => Panel {
      ..plain("M 0 -128 Q 44 -126 48 -70 L 0 -73", trim: "M 0 -85 L 44 -83"),
      behind: [Piece(cloud(0.0, -140.0, 11.0, 11.0, 8, 4.0))],
    }
    :sun_hat =>
      plain("M 0 -126 Q 38 -126 40 -94 Q 80 -92 88 -66 Q 44 -74 0 -72", trim: "M 0 -94 L 38 -92")
    :nightcap => Panel {
      behind: [Piece(cloud(78.0, -84.0, 8.0, 8.0, 7, 4.0))],
      pieces: [
        Piece(
          line(
            "M -47 -70 Q -42 -148 24 -144 Q 70 -136 80 -94 Q 60 -112 42 -106 L 47 -70 Q 0 -76 -47 -70"
          )
        ),
      ],
      trim: lines("M -43 -81 Q 0 -87 43 -81"),
    }
    :lace_cap => lace("M 0 -122 Q 52 -120 58 -70 Q 48 -58 38 -68 Q 28 -62 19 -69 Q 10 -62 0 -69", [
      (-104.0, 3), (-82.0, 4),
    ])
    else => Panel {}
  }
}
