// How a spot of metal looks. It mirrors a desert evening, which stays put while the metal turns.
import ../rules/spot { Finish, Spot, clockwise_of, finish_of, outward_of, shadow_of }

// Each part runs from 0 to 255.
pub data Color { r: F64 = 0.0, g: F64 = 0.0, b: F64 = 0.0 }

pub fn rgb(r: F64, g: F64, b: F64) -> Color { Color { r, g, b } }

pub fn Color.toward(self, other: Color, share: F64) -> Color {
  rgb(@r + (other.r - @r) * share, @g + (other.g - @g) * share, @b + (other.b - @b) * share)
}

// `body` is the color that a finish scatters, and `mirror` tints what it reflects.
data Material { body: Color, mirror: Color = rgb(42.0, 42.0, 42.0) }

table material_of(finish: Finish) -> Material {
  :chrome    => Material { body: rgb(30.0, 30.0, 33.0), mirror: rgb(204.0, 204.0, 204.0) }
  :satin     => Material { body: rgb(142.0, 143.0, 146.0), mirror: rgb(90.0, 90.0, 90.0) }
  :brass     => Material { body: rgb(112.0, 76.0, 16.0), mirror: rgb(185.0, 150.0, 76.0) }
  :cherry    => Material { body: rgb(178.0, 14.0, 16.0) }
  :turquoise => Material { body: rgb(10.0, 150.0, 144.0) }
  :cream     => Material { body: rgb(218.0, 202.0, 164.0) }
  :navy      => Material { body: rgb(10.0, 46.0, 122.0) }
  :orange    => Material { body: rgb(226.0, 96.0, 6.0) }
  :pine      => Material { body: rgb(18.0, 104.0, 52.0) }
  :black     => Material { body: rgb(10.0, 10.0, 14.0) }
}

const materials: List<Material> = Finish.all.map(material_of)

// What a mirror sees, from straight down at 0 to straight up at 1.
const scenery: List<(F64, Color)> = [
  (0.0, rgb(226.0, 208.0, 186.0)),
  (0.16, rgb(158.0, 132.0, 112.0)),
  (0.34, rgb(62.0, 52.0, 54.0)),
  (0.41, rgb(24.0, 22.0, 30.0)),
  (0.45, rgb(255.0, 232.0, 200.0)),
  (0.58, rgb(244.0, 247.0, 250.0)),
  (0.82, rgb(164.0, 192.0, 218.0)),
  (1.0, rgb(84.0, 112.0, 156.0)),
]

const reflections: List<Color> = List.filled_by(256, step => scenery_at(F64(step) / 256.0))

fn scenery_at(height: F64) -> Color {
  above = scenery.partition_point(stop => stop.0 <= height)
  (low, high) = (scenery[above - 1], scenery[above])
  low.1.toward(high.1, (height - low.0) / (high.0 - low.0))
}

// The color of a spot that lies in the direction (`cos`, `sin`) from its cap's center.
pub fn lit(spot: Spot, cos: F64, sin: F64) -> Color {
  x = outward_of(spot) * cos - clockwise_of(spot) * sin
  y = outward_of(spot) * sin + clockwise_of(spot) * cos
  z = (1.0 - x * x - y * y).abs().sqrt()

  // The sun is up and to the left, and the horizon is a little askew.
  seen = reflections[(132.0 - 256.0 * z * (0.94 * y + 0.34 * x)).to_int_clamped(0, 255)]
  open = 1.0 - shadow_of(spot)
  sunlight = open * (0.42 + 0.46 * z - 0.32 * x - 0.46 * y)
  off_sun = (x + 0.26) * (x + 0.26) + (y + 0.3) * (y + 0.3)
  glint = open * 120.0 / (1.0 + 70.0 * off_sun)
  shine = open / 255.0

  material = materials[Int(finish_of(spot))]
  rgb(
    material.body.r * sunlight + material.mirror.r * seen.r * shine + glint,
    material.body.g * sunlight + material.mirror.g * seen.g * shine + glint,
    material.body.b * sunlight + material.mirror.b * seen.b * shine + glint,
  )
}
