// A drawing of each crop. A plant stands at the origin, and is about 30 wide and 50 tall.
import ../rules/crops { Crop }

// The fruit and its markings are drawn as thick strokes with round caps, so "h 0" makes a dot.
data Paint { path: Str = "", width: F64 = 0.0, color: Literal = "none" }

// A leaf grows from (x, y) by (dx, dy).
data Drawing {
  stems: Str,
  leaves: List<(Int, Int, Int, Int)>,
  fruit: Paint,
  markings: Paint = Paint {},
}

fn drawing_of(crop: Crop) -> Drawing {
  match crop {
    :saffron => Drawing {
      stems: "M 0 0 V -22 M 0 0 Q -3 -14 -11 -22 M 0 0 Q 3 -14 11 -20 M 0 0 Q -6 -8 -13 -9",
      leaves: [],
      fruit: Paint {
        path: "M -6 -35 Q -6 -25 0 -23 Q 6 -25 6 -35 M 0 -24 V -36",
        width: 6.0,
        color: "#9068cf",
      },
      markings: Paint { path: "M 0 -30 l -4 -12 M 0 -30 l 4 -12", width: 1.6, color: "#e5491f" },
    }
    :olives => Drawing {
      stems: "M -1 0 Q 3 -12 -1 -24 V -36 M 1 0 Q 3 -14 6 -28",
      leaves: [
        (0, -20, -15, -8), (0, -26, -14, -16), (0, -30, -4, -22), (2, -30, 10, -19),
        (4, -24, 13, -12), (3, -19, 13, -2),
      ],
      fruit: Paint {
        path: "M -8 -20 v 2 M 9 -28 v 2 M -5 -34 v 2 M 4 -41 v 2",
        width: 5.0,
        color: "#45304f",
      },
    }
    :mint => Drawing {
      stems: "M 0 0 V -40",
      leaves: [
        (0, -8, -16, -6), (0, -8, 16, -6), (0, -19, -13, -7), (0, -19, 13, -7), (0, -29, -10, -7),
        (0, -29, 10, -7),
      ],
      fruit: Paint { path: "M 0 -39 v -8", width: 5.0, color: "#c39be0" },
    }
    :onions => Drawing {
      stems: "M 0 -10 V -46 M -1 -10 Q -2 -30 -10 -40 M 1 -10 Q 2 -28 10 -38 M 1 -10 Q 6 -24 13 -24",
      leaves: [],
      fruit: Paint { path: "M 0 -5 h 0", width: 19.0, color: "#a8436b" },
      markings: Paint {
        path: "M -2 -12 q -5 7 0 14 M 2 -12 q 5 7 0 14",
        width: 1.2,
        color: "#e7b0c6",
      },
    }
    :grapes => Drawing {
      stems: "M -8 0 Q -14 -20 -8 -38 Q 0 -44 14 -40 M 3 -41 v 7",
      leaves: [(-8, -38, -6, -13), (0, -42, 12, -10), (-10, -22, -8, -12), (-3, -40, 0, -14)],
      fruit: Paint {
        path: "M -3 -32 h 0 M 3 -32 h 0 M 9 -32 h 0 M 0 -26 h 0 M 6 -26 h 0 M 3 -20 h 0",
        width: 6.5,
        color: "#6b3a8c",
      },
    }
    :lettuces => Drawing {
      stems: "",
      leaves: [
        (0, 0, -17, -10), (0, 0, 17, -10), (0, 0, -13, -24), (0, 0, 13, -24), (0, 0, 0, -30),
      ],
      fruit: Paint { path: "M 0 -8 v -4", width: 16.0, color: "#b9dd6e" },
      markings: Paint {
        path: "M 0 -1 v -14 M 0 -5 l -4 -5 M 0 -5 l 4 -5",
        width: 1.2,
        color: "#f0fad2",
      },
    }
    :sunflowers => Drawing {
      stems: "M 0 0 V -38",
      leaves: [(0, -10, -14, -8), (0, -17, 14, -8)],
      fruit: Paint {
        path: "M 0 -51 v 20 M -10 -41 h 20 M -7 -48 l 14 14 M 7 -48 l -14 14",
        width: 6.0,
        color: "#f4b71c",
      },
      markings: Paint { path: "M 0 -41 h 0", width: 12.0, color: "#5f3b1c" },
    }
    :barley => Drawing {
      stems: "M 0 0 V -34 M 0 0 Q -2 -16 -8 -28 M 0 0 Q 2 -16 8 -27",
      leaves: [],
      fruit: Paint {
        path: "M 0 -34 v -11 M -8 -28 l -3 -10 M 8 -27 l 3 -10",
        width: 6.0,
        color: "#dfa92f",
      },
      markings: Paint {
        path: "M -1 -38 l -2 -16 M 1 -38 l 2 -16 M -9 -31 l -5 -15 M 9 -30 l 5 -15",
        width: 0.9,
        color: "#a87818",
      },
    }
    :tomatoes => Drawing {
      stems: "M 0 0 V -44 M 0 -22 l -8 3 M 0 -32 l 8 3 M 0 -14 l 7 3",
      leaves: [(0, -28, -14, -9), (0, -38, 12, -9), (0, -40, -7, -12), (0, -6, -13, -3)],
      fruit: Paint { path: "M -8 -16 h 0 M 8 -26 h 0 M 7 -8 h 0", width: 11.0, color: "#dc3b26" },
    }
    :maize => Drawing {
      stems: "M 0 0 V -52 M 0 -46 l -5 -7 M 0 -46 l 5 -7",
      leaves: [(0, -4, -15, -14), (0, -8, 16, -10), (0, -28, -13, -14), (0, -34, 10, -10)],
      fruit: Paint { path: "M 3 -21 l 5 -11 M -3 -17 l -5 -10", width: 7.0, color: "#f3c531" },
    }
    :melons => Drawing {
      stems: "M -12 0 Q -14 -22 0 -22 Q 10 -24 8 -32 M 0 -22 v 6",
      leaves: [(-10, -16, -6, -14), (-2, -22, -2, -17), (7, -26, 10, -10)],
      fruit: Paint { path: "M -3 -7 h 7", width: 19.0, color: "#f0b23e" },
      markings: Paint {
        path: "M -11 -8 q 11 -9 23 0 M -11 -6 q 11 9 23 0 M -11 -7 h 23",
        width: 1.3,
        color: "#b57617",
      },
    }
    :rice => Drawing {
      stems: "M 0 0 Q 0 -40 6 -44 M 0 0 Q -2 -30 -7 -35 M 0 0 Q 4 -16 12 -22 M 0 0 Q -5 -12 -13 -16",
      leaves: [],
      fruit: Paint {
        path: "M 6 -44 q 7 -1 8 11 M -7 -35 q -7 -1 -7 10",
        width: 4.5,
        color: "#e6c45c",
      },
    }
  }
}

// The plot that it stands in sets its colors, by --leaf and --ripeness.
pub view Plant(crop: Crop) {
  live drawing = drawing_of(crop)

  <path class="stems" d={@drawing.stems}/>
  for i, (x, y, dx, dy) in @drawing.leaves key i { <path class="leaf" d={leaf(x, y, dx, dy)}/> }
  for i, paint in [@drawing.fruit, @drawing.markings] key i {
    <path class="fruit" d={paint.path} color={paint.color} stroke-width={paint.width}/>
  }
}

// Two curves, which bow out on either side of the line from the stalk to the tip.
fn leaf(x: Int, y: Int, dx: Int, dy: Int) -> Text {
  (across, down) = (F64(dx) / 2.0, F64(dy) / 2.0)
  (bow_x, bow_y) = (down * 0.75, -across * 0.75)
  "M {x} {y} q {across + bow_x} {down + bow_y} {dx} {dy} q {-across - bow_x} {-down - bow_y} {-dx} {-dy}"
}
