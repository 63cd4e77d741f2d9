// The valleys that were made by hand, in the order that they teach the rules. chart.stet says how
// to read them.
import ./level { Spares }

pub data Chapter { name: Str, lesson: Str, spares: Spares, drawing: Str }

pub const chapters: List<Chapter> = [
  Chapter {
    name: "First Leap",
    lesson: "Get the chick to the red flag. It can only glide, and drops a step over each meadow, so lay a dark field in the mist to lift it.",
    spares: [:meadow],
    drawing: """
         C5    .     M     C6    .
      M     M     .     M     .
         M     f*5   .     .     L4
      L4    M     L3    .     f*6
         M     .     m     m     .
      M     M     .     f*5   .
         M     .     .     M     W
      """,
  },
  Chapter {
    name: "Cool Water",
    lesson: "A chick can't brake, so it can come in too high to land. Lakes bring it down, and cool the fields beside them.",
    spares: [:meadow],
    drawing: """
         C6    .     C5    M     W     C5    C7
      M     F     .     .     W     L1    .     .
         F     w*6   .     .     W     f     f
      L5    .     w     .     m     .     f*6   L6
         .     .     L2    f*7   .     .     W
      M     M     .     f     .     .     W     M
         W     W     .     .     .     M     M
      """,
  },
  Chapter {
    name: "Windward Slopes",
    lesson: "A slope lifts the wind by one step, or by three if it has a cliff just downwind.",
    spares: [:meadow],
    drawing: """
         S     C6    .     S     C5    M     S     .
      M     C*5   .     .     C7    W     .     C5
         s     m     .     s*9   W     .     .     L6
      L2    .     L3    c     .     L3    .     f
         M     .     s     .     .     M     c     .
      M     W     .     .     M     .     s*7   .
         W     M     .     M     F     .     .     M
      """,
  },
  Chapter {
    name: "A Place to Rest",
    lesson: "There's nowhere to land here, so lay your own ledges. Every trip earns more tiles.",
    spares: [:meadow],
    drawing: """
         C7    C5    M     .     .     M     C5    C6
      L6    .     M     .     l     .     .     .     .
         m     .     .     w*4   f     .     C7    .
      M     W     .     C5    .     M     s*10  w     L4
         W     l     S     .     .     f     .     m
      W     .     f*5   .     W     .     .     .     M
         M     .     .     M     W     .     M     F
      """,
  },
  Chapter {
    name: "A Mind of Its Own",
    lesson: "The chick takes the route with the most clearance, plume or no plume. To steer it, spoil the easy way.",
    spares: [:meadow],
    drawing: """
         C6    M     .     C7    .     .     C5    C7
      M     M     L3    .     C6    L4    .     .     .
         F     .     .     s*9   w     f     .     w
      L3    w     .     F     .     .     m     c     L5
         M     .     F     M     .     .     s*10  .
      M     f*5   L2    w     M     L3    .     .     M
         .     m     .     .     M     .     W     W
      """,
  },
  Chapter {
    name: "The Long Water",
    lesson: "Cold air lies over the whole lake. Climb while you can, and skim the water when you must.",
    spares: [:meadow],
    drawing: """
         C7    M     .     .     C6    M     C5    .     C7    .
      .     W     .     .     f     W     .     .     s*9   f     .
         .     .     c     f     W     W     .     c     .     W
      L7    W     s*6   L3    .     W     .     s     .     W     L5
         f     W     .     .     W     f*2   l     .     W     W
      M     W     W     .     W     .     f     .     W     W     M
         M     W     M     M     W     .     .     M     M     M
      """,
  },
  Chapter {
    name: "The Open Valley",
    lesson: "Nothing but mist, and a tile of every kind for each trip. Build the valley that you'd like to fly.",
    spares: [:meadow, :field, :slope, :lake, :cliff, :ledge],
    drawing: """
         .     .     .     .     .     .     .     .     .     .
      .     f*9   .     .     .     .     c     .     .     f*10  .
         f     m     .     .     .     s     w     .     c     m
      L4    .     w     .     .     l     .     l     s     .     L7
         M     .     m     .     f     .     .     f     .     M
      M     .     .     l     m*1   .     .     .     .     .     M
         .     .     .     m     .     .     .     .     .     .
      """,
  },
]
