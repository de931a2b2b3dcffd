// What every shader is given, so that all things stand in the same light.
import shading { Rgb, Vec2, clamp }
import ./relief { Relief, skyward }
import ./sky { Sky }

// `blur` is the width of one of the screen's pixels.
pub data Stage { sky: Sky, relief: Relief, blur: F32 }

// The light on a surface that rises by `slope` to the east and the south.
pub fn Stage.light_on(self, at: Vec2, slope: Vec2) -> Rgb {
  facing_sky = clamp(1 - slope.dot(skyward) * 1.3, 0, 2)
  @sky.ambient() + @sky.direct() * (facing_sky * @relief.unshaded(at))
}
