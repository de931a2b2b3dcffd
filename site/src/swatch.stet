// A dot in the color of the tracks that a light lured, or of those that none did.
import ./picture/tracks { ink, seaward_ink }
import ./rules/lamps { Source }

pub view Swatch(lure: Source?) {
  color = lure.map(ink) else seaward_ink

  <i
    class="swatch"
    style.background-color="rgb({color >> 16} {(color >> 8) & 255} {color & 255})"
  ></i>
}
