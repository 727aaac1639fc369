// Lays a trail out as a chart, with a lane for each vessel and a column for each leg.
import ./estate { Plot, Vessel }
import ./figures
import ./history { Step }
import ./trail { Leg, Stay }

pub const left = 62.0
pub const width = 900.0

const thickest_band = 46.0
const thinnest_band = 1.0
const least_lane_height = 16.0
const lane_gap = 7.0
const letter_width = 7.5

// `y` is the lane's middle, and `peak` is the most liters that it ever has.
pub data Lane { key vessel: Vessel, y: F64, peak: F64, stays: List<Stay> }

// `scale` is a band's thickness for each liter.
pub data Layout { lanes: List<Lane>, columns: Int, scale: F64, height: F64 }

pub fn Layout.of(legs: [Leg], steps: [Step]) -> Layout {
  var lanes = List<Lane>(), most = 0.001
  for vessel in Vessel.all {
    stays = trail.stays_in(vessel, legs, steps)
    var peak = 0.0
    for stay in stays { peak = max(peak, stay.by_plot.sum()) }
    if not stays.is_empty() { lanes.push(Lane { vessel, y: 0.0, peak, stays }) }
    most = max(most, peak)
  }

  scale = thickest_band / most
  var height = lane_gap
  for edit lane in lanes {
    room = max(lane.peak * scale, least_lane_height)
    lane.y = height + room / 2.0
    height += room + lane_gap
  }

  Layout { lanes, columns: legs.size, scale, height }
}

pub fn Layout.column_width(self) -> F64 { (width - left) / F64(max(@columns, 1)) }

pub fn Layout.edge(self, column: Int) -> F64 { left + F64(column) * @column_width() }

pub fn Layout.middle(self, column: Int) -> F64 { @edge(column) + @column_width() / 2.0 }

pub fn Layout.y_of(self, vessel: Vessel) -> F64 {
  @lanes.first_where(lane => lane.vessel == vessel)?.y
    else panic("each vessel on a trail has a lane")
}

pub fn Layout.thickness(self, liters: F64) -> F64 { max(liters * @scale, thinnest_band) }

// Returns one plot's stripe in every band, as an SVG path.
pub fn Layout.stripes(self, plot: Plot) -> Text {
  var path = ""
  for lane in @lanes {
    for index, stay in lane.stays {
      (liters, total) = (stay.by_plot[Int(plot)], stay.by_plot.sum())
      if liters == 0.0 { continue }
      band = @thickness(total)
      bottom = lane.y + band * (0.5 - stay.by_plot[..Int(plot)].sum() / total)
      end = if lane.stays.get(index + 1) is some(next) { @middle(next.start) } else { width }
      path += "M{@middle(stay.start).to_fixed(1)} {bottom.to_fixed(2)}"
      path += "H{end.to_fixed(1)}v-{(band * liters / total).to_fixed(2)}H{@middle(stay.start).to_fixed(1)}z"
    }
  }

  path
}

pub data Tick { key column: Int, label: Text }

// Marks where each month begins, or each year on a long trail, wherever there's room.
pub fn Layout.ticks(self, legs: [Leg], steps: [Step]) -> List<Tick> {
  var ticks = List<Tick>(), previous = "", free_from = 0.0
  for column, leg in legs {
    date = steps[leg.step].entry.date
    label: Text = if legs.size > 60 { "{date.year}" } else { figures.month(date) }
    if label != previous and free_from <= @edge(column) <= width - 48.0 {
      ticks.push(Tick { column, label })
      free_from = @edge(column) + letter_width * F64(label.size)
    }

    previous = label
  }

  ticks
}
