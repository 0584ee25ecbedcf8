// The colors of the ground, at each hour and on each kind of terminal.
import colors { ColorSupport }
import extra/tui { Color }
import ./paddock { Obstacle }

pub data Shade { red: F64, green: F64, blue: F64 }
Shade is vector

const dry_grass = Shade { red: 72.0, green: 70.0, blue: 34.0 }
const fresh_grass = Shade { red: 34.0, green: 84.0, blue: 38.0 }
const deep_water = Shade { red: 10.0, green: 56.0, blue: 116.0 }
const undergrowth = Shade { red: 24.0, green: 28.0, blue: 14.0 }
const twilight = Shade { red: 34.0, green: 22.0, blue: 54.0 }
const sunlight = Shade { red: 240.0, green: 230.0, blue: 160.0 }

pub const ring_color: Color = sunlight.color()

// How water and brush are drawn: a glyph, in a color, on ground of this shade.
pub data Texture { glyph: Str, color: Color, ground: Shade }

pub table texture(obstacle: Obstacle) -> Texture {
  :water => Texture { glyph: "≈", color: :rgb(70, 200, 215), ground: deep_water }
  :brush => Texture { glyph: "#", color: :rgb(80, 190, 70), ground: undergrowth }
}

// The ground in one cell.
pub data Patch { is_pasture: Bool, is_in_ring: Bool, obstacle: Obstacle? }

// `lateness` goes from 0 to 1 at dusk.
pub data Lighting { palette: ColorSupport, lateness: F64 }

pub fn Lighting.ground_color(self, patch: Patch) -> Color {
  // With 16 colors, water and brush are on black, like the rest of the near paddock.
  if @palette is not :ansi16 and patch.obstacle is some(obstacle) {
    return @light(patch, texture(obstacle).ground).color()
  }

  @grass_color(patch)
}

pub fn Lighting.grass_color(self, patch: Patch) -> Color {
  // With 16 colors, dry grass would round to the yellow of the uneasy cattle.
  if @palette is :ansi16 and not patch.is_pasture { return :black }

  // With 256, fresh grass would round to gray. These are the two darkest greens.
  if @palette is :ansi256 and patch.is_pasture {
    return :numbered(if patch.is_in_ring { 28 } else { 22 })
  }

  @grass(patch).color()
}

pub fn Lighting.tuft_color(self, patch: Patch) -> Color {
  @grass(patch).mix(sunlight, 0.22).color()
}

fn Lighting.grass(self, patch: Patch) -> Shade {
  @light(patch, if patch.is_pasture { fresh_grass } else { dry_grass })
}

fn Lighting.light(self, patch: Patch, bare: Shade) -> Shade {
  lit = bare.mix(twilight, 0.75 * @lateness * @lateness)
  if patch.is_in_ring { lit.mix(sunlight, 0.12) } else { lit }
}

fn Shade.mix(self, other: Shade, share: F64) -> Shade { self + (other - self) * share }

fn Shade.color(self) -> Color { :rgb(channel(@red), channel(@green), channel(@blue)) }

fn channel(level: F64) -> u8 { u8(level.to_int_clamped(0, 255)) }
