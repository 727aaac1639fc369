import ../selection
import ../tally { Tally }

// Draws wine as a stack of its plots' colors, from y = 0 upward, inside an <svg>.
pub view Layers(contents: Tally, width: F64, height: F64) {
  for index, layer in contents.layers(selection.lit) key index {
    <rect
      class="layer"
      class.dim={not layer.is_lit}
      x={-width / 2.0}
      y={(0.0 - (layer.start + layer.size) * height).to_fixed(2)}
      width={width}
      height={(layer.size * height).to_fixed(2)}
      fill={layer.plot.color}
    />
  }
}
