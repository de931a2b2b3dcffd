// The sky, and the natural light that it gives. The beach is seen from above, as on a storybook
// map, and the sea tilts away from it to a horizon.
import shading {
  Rgb, Vec2, clamp, exp, floor, mix, noise, rgb, saturate, sin, smoothstep, sqrt, vec2,
}
import ../rules/night { Night }
import ../rules/ticks { ticks_per_second }
import ./relief { skyward }
import ./shapes { coverage, rough_noise }

pub const horizon: F32 = 6
pub const sun_x: F32 = 41
const moon_at = vec2(sun_x, 3.7)

// `daylight` is 0 at night and 1 in the morning. `sunrise` is how far the sun has come up, and
// `moon` is how much of the moon is lit.
pub data Sky { time: F32, daylight: F32, sunrise: F32, moon: F32 }

pub fn Sky.over(night: Night, part_tick: F32) -> Sky {
  time = (F32(night.tick) + part_tick) / F32(ticks_per_second)
  since_sunrise = F32(night.ticks_since_sunrise()) / F32(ticks_per_second)
  sunrise = smoothstep(0, 6, since_sunrise)
  dusk = 0.3 * smoothstep(16, 0, time)
  Sky { time, daylight: max(dusk, sunrise), sunrise, moon: F32(night.beach.moon.percent_lit) / 100 }
}

// Goes from a night color, through one for twilight, to one for the morning.
pub fn Sky.by_hour(self, night: Rgb, twilight: Rgb, morning: Rgb) -> Rgb {
  night.mix(twilight, saturate(@daylight * 2.5)).mix(morning, smoothstep(0.4, 1, @daylight))
}

// The light on a surface that rises by `slope` to the east and the south.
pub fn Sky.light_on(self, slope: Vec2, unshaded: F32 = 1) -> Rgb {
  @ambient() + @direct() * (clamp(1 - slope.dot(skyward) * 1.3, 0, 2) * unshaded)
}

fn Sky.ambient(self) -> Rgb {
  @by_hour(rgb(0.012, 0.032, 0.1), rgb(0.035, 0.045, 0.17), rgb(0.34, 0.33, 0.5))
}

// The light that comes straight from the moon or the sun, and so casts shadows.
fn Sky.direct(self) -> Rgb {
  moonlight = rgb(0.03, 0.068, 0.155) * (0.4 + 0.6 * @moon)
  @by_hour(moonlight, rgb(0.06, 0.05, 0.11), rgb(1.45, 0.88, 0.42))
}

pub fn Sky.at_horizon(self) -> Rgb {
  @by_hour(rgb(0.1, 0.22, 0.38) * (0.4 + 0.6 * @moon), rgb(1, 0.33, 0.22), rgb(2.4, 0.9, 0.26))
}

pub fn Sky.overhead(self) -> Rgb {
  @by_hour(rgb(0.003, 0.008, 0.035), rgb(0.03, 0.025, 0.13), rgb(0.14, 0.2, 0.45))
}

pub fn Sky.color_at(self, at: Vec2, blur: F32) -> Rgb {
  altitude = max(horizon - at.y, 0)
  air = @overhead().mix(@at_horizon(), exp(-altitude * (0.7 + (at.x - sun_x).abs() * 0.014)))
  night_lights = @stars(at) * smoothstep(0.5, 3, altitude) + @moon_disc(at, blur)
  clear = air + night_lights * smoothstep(0.5, 0, @sunrise) + @sun_disc(at, blur)
  wisps = rough_noise(vec2(at.x * 0.09 + @time * 0.012, at.y * 1.3))
  clear.mix(@at_horizon().mix(@overhead(), 0.68), smoothstep(0.55, 0.85, wisps) * 0.6)
}

fn Sky.stars(self, at: Vec2) -> Rgb {
  cell = at.map(floor)
  star = cell + vec2(noise(cell + 31), noise(cell + 77)) * 0.7 + 0.15
  twinkle = 0.75 + 0.25 * sin(@time * 2 + star.x * 40)
  spark = exp(-(at - star).length_squared() * 420)
  rgb(1.4, 1.5, 1.8) * (spark * twinkle * noise(cell).powi(6) * (1.3 - @daylight - @moon * 0.3))
}

fn Sky.moon_disc(self, at: Vec2, blur: F32) -> Rgb {
  from_center = at - moon_at
  terminator = (2 * @moon - 1) * (sqrt(max(1 - from_center.y * from_center.y, 0)) + 0.08)
  lit = mix(0.02, 1, smoothstep(0.06, -0.06, from_center.x - terminator))
  seas = mix(1, 0.45, smoothstep(0.4, 0.7, rough_noise(from_center * 1.9 + 7)))
  disc = coverage(from_center.length() - 1, blur) * lit * seas
  rgb(2.5, 2.5, 2.1) * disc + rgb(0.16, 0.24, 0.36) * (exp(-from_center.length() * 0.6) * @moon)
}

fn Sky.sun_disc(self, at: Vec2, blur: F32) -> Rgb {
  distance = (at - vec2(sun_x, horizon + 1.8 - @sunrise * 2.6)).length()
  rgb(7, 2.2, 0.3) * ((coverage(distance - 1.5, blur) + exp(-distance * 0.5) * 0.3) * @sunrise)
}
