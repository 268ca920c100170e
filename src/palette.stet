// The colors, and how water and dye tint them.
import extra/tui { Style }

pub data Rgb { red: u8, green: u8, blue: u8 }

fn rgb(red: u8, green: u8, blue: u8) -> Rgb { Rgb { red, green, blue } }

// These have little red, or a terminal with 256 colors turns lawns gray and clear water purple.
pub const lawn = rgb(16, 84, 28)
pub const shallows = rgb(8, 146, 208)

pub const paving = rgb(66, 66, 70)
pub const roof = rgb(158, 88, 62)
pub const garden = rgb(44, 140, 44)
pub const tank = rgb(24, 96, 104)
pub const hilltop = rgb(170, 130, 60)
pub const depths = rgb(10, 44, 168)
pub const violet = rgb(170, 60, 255)
pub const pale_violet = rgb(222, 150, 255)
pub const flowing = rgb(120, 220, 240)
pub const warning = rgb(255, 176, 56)
pub const better = rgb(16, 150, 90)
pub const worse = rgb(210, 50, 40)
pub const idle = rgb(140, 140, 146)
pub const white = rgb(245, 245, 245)
pub const black = rgb(0, 0, 0)

pub type Percent = Int where 0 <= it <= 100

pub fn Rgb.toward(self, other: Rgb, percent: Percent) -> Rgb {
  rgb(
    mix(@red, other.red, percent),
    mix(@green, other.green, percent),
    mix(@blue, other.blue, percent),
  )
}

fn mix(from: Int, to: Int, percent: Percent) -> u8 {
  u8((from * (100 - percent) + to * percent) / 100)
}

pub fn Rgb.color(self) -> tui.Color { :rgb(@red, @green, @blue) }

pub fn Rgb.on(self, background: Rgb) -> Style {
  Style { color: @color(), background: background.color() }
}

// One house is a percent or two of a flood, so a weak dye has to show.
pub table dye_strength(per_mille: Size) -> Percent {
  0..=1    => 0
  2..=4    => 20
  5..=9    => 32
  10..=24  => 45
  25..=59  => 60
  60..=199 => 78
  else     => 100
}

table wetness(depth_mm: Size) -> Percent {
  0       => 14
  1..=2   => 26
  3..=9   => 42
  10..=24 => 60
  25..=49 => 80
  else    => 100
}

// Ground of this color, under water.
pub fn Rgb.under_water(self, depth_mm: Size, dye_per_mille: Size) -> Rgb {
  clear = shallows.toward(depths, min(depth_mm / 3, 100))
  strength = dye_strength(dye_per_mille)
  @toward(clear.toward(violet, strength), max(wetness(depth_mm), strength * 3 / 4))
}
