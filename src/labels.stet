// How the screens write a time, a depth, a square and an amount.
import ./layout { Plot }

pub fn clock(minutes: Size) -> Text { "{minutes / 60}:{(minutes % 60).zero_pad(2)}" }

pub fn centimeters(mm: Size) -> Text { "{mm / 10}.{mm % 10} cm" }

pub fn describe(plot: Plot) -> Text {
  pipe = plot.pipe else return plot.cover.name
  "{plot.cover.name}, {if pipe.opening is :sealed { "pipe" } else { pipe.opening.name }}"
}

const gauge_marks = " ▁▂▃▄▅▆▇█".char_list()

// Only a part that's empty is blank, and only one that's complete is a whole block.
pub fn gauge(part: Size, whole: Size) -> Char {
  gauge_marks[if part == 0 { 0 } else if part >= whole { 8 } else { 1 + part * 7 / whole }]
}
