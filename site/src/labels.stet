// The morning's labels, which name each light that stranded a turtle. label_places.stet chooses
// where they stand.
import page { Rect }
import ./camera { Camera }
import ./crowding { Crowding }
import ./framing
import ./game
import ./label_places { Request, label_height, label_margin, label_width, place_labels }
import ./rules/colony { Blame }
import ./rules/geometry { Rectangle }
import ./rules/lamps { Lamp, Source }
import ./swatch { Swatch }

data Label { source: Source, box: Rectangle }

pub view Labels(causes: [Blame]) {
  var blamed = causes
    .filter(cause => cause.stranded > 0)
    .filter_map(cause => game.tonight.lamp(try cause.source))
  var crowding = Crowding.of(game.tonight.colony.tracks)
  live placed = labels_for(@blamed, framing.camera, framing.toolbar_buttons, @crowding)

  for label in @placed key label.source {
    (x, y) =
      framing.camera.point_in_window((label.box.left + label.box.right) / 2, label.box.bottom)
    <p
      class="label"
      style.left="{x}px"
      style.top="{y - F64(label_margin)}px"
      style.width="{label_width(label.source)}px"
      style.line-height="{label_height}px"
    >
      <Swatch lure={label.source}/>{label.source.title}
    </p>
  }
}

fn labels_for(blamed: [Lamp], camera: Camera, toolbar: Rect?, crowding: Crowding) -> List<Label> {
  requests = blamed.map(lamp => Request.of(lamp.source, lamp.at, camera))
  boxes = place_labels(requests, camera.area_under(toolbar else return []), crowding)
  List.filled_by(blamed.size, k => Label { source: blamed[k].source, box: boxes[k] })
}
