// What the marks on the map mean, and something to try.
import extra/tui { Frame, Style }
import ./fixes { Fix }
import ./floods
import ./palette { Rgb, paving, white }
import ./window

data Entry { marks: Text, style: Style, meaning: Text }

fn entry(marks: Str, ink: Rgb, background: Rgb, meaning: Str) -> Entry {
  Entry { marks, style: ink.on(background), meaning }
}

fn holds(fix: Fix) -> Text { "holds {fix.liters.with_commas()} L" }

fn legend() -> List<Entry> {
  flood = paving.under_water(floods.flood_mm, 0)
  [
    entry(
      "░░",
      palette.idle,
      palette.roof,
      "A roof. It sheds onto the lowest ground beside its building.",
    ),
    entry(
      "▓▓",
      palette.pale_violet,
      palette.violet,
      "A dyed roof. Its rain tints every street and pipe that it reaches.",
    ),
    entry("──", palette.flowing, paving, "A pipe with room to spare."),
    entry(
      "━━",
      palette.warning,
      paving,
      "A full pipe. What it can't accept takes another way, waits or spills.",
    ),
    entry("# ", palette.flowing, paving, "A drain, which lets water in while its pipe has room."),
    entry("○◉", white, paving, "A manhole, and one that's spilling into the street."),
    entry("~≈", white, flood, "A flood, which is {floods.flood_mm / 10} cm of water or more."),
    entry(
      "b▄",
      white,
      palette.roof,
      "A barrel {holds(:barrel)} for each square of roof, and stays full.",
    ),
    entry("✿▄", white, palette.garden, "A rain garden {holds(:garden)}, and soaks it away."),
    entry(
      "T▄",
      white,
      palette.tank,
      "A tank {holds(:tank)}. On a pipe, it takes the overflow and empties later.",
    ),
    entry(
      "  ",
      white,
      palette.lawn,
      "Lawn. A garden or a tank beside a building gets that roof's water.",
    ),
  ]
}

const advice = [
  "1. Move onto a roof and press v, then Space. Follow the violet to the corner.",
  "2. Press w for the worst flood. The panel says how much of its peak was violet.",
  "3. Add barrels, gardens and tanks, before the storm or while it rains.",
  "4. Press Tab for peak depths, and again for the change from the untouched",
  "   neighborhood, where ++ is 10 cm or more higher, and -- is 1 m or more lower.",
  "   A window of 130 columns shows both side by side.",
]

pub fn draw() -> Frame {
  var frame = Frame.new((window.columns, 20))
  frame.put(0, 0, "On the map", Style { bold: true })
  for index, item in legend() {
    frame.put(0, 1 + index, item.marks, item.style)
    frame.put(3, 1 + index, item.meaning, Style {})
  }

  frame.put(0, 13, "Try this", Style { bold: true })
  for index, line in advice { frame.put(0, 14 + index, line, Style {}) }
  frame
}
