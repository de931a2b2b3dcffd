// What every shader is given, so that all things stand in the same light.
import graphics { Texture }
import shading { Rgb, Vec2, clamp }
import ./relief { Relief }
import ./shapes { map_size }
import ./sky { Sky }

// `blur` is the width of one of the screen's pixels.
pub data Stage { sky: Sky, relief: Relief, lamplight: Texture, blur: F32 }

// The light on a surface that rises by `slope` to the east and the south.
pub fn Stage.light_on(self, at: Vec2, slope: Vec2 = Vec2.zero()) -> Rgb {
  @sky.light_on(slope, unshaded: @relief.unshaded(at))
    + @lamplight_on(at, slope - @relief.slope(at))
}

// `bump` is a slope on top of the dunes' own. The lamps go out as the sun comes up.
pub fn Stage.lamplight_on(self, at: Vec2, bump: Vec2 = Vec2.zero()) -> Rgb {
  light = @lamplight.sample(at / map_size)
  facing = clamp(1 + 1.6 * bump.y * light.a / (light.r + light.g + light.b + 0.001), 0, 2)
  light.rgb() * (facing * (1 - @sky.sunrise))
}
