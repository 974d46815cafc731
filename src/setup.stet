// Reads the saturation table and the comfort zone. Every hour's verdict depends on these two, so
// any flaw in them is a failure, where a bad reading is only left off.
import ./air { Air, Temperature }
import ./geometry { Segment }
import ./saturation { Table }
import ./sheet { Sheet }
import ./zone { Zone }

pub fn read_table(file: [u8]) -> Table {
  csv = Sheet.read(file, ["temp_c", "g_per_kg"])
  Table(csv.rows.map(row => Air {
    temperature: csv.cell(row, "temp_c").temperature(),
    water: csv.cell(row, "g_per_kg").water(),
  }))
}

// Such a zone is refused, since it would let fog pass for a comfortable mix.
pub data ZoneInFog { temperature: Temperature }

pub ZoneInFog is Shown {
  fn text(self) -> Text {
    "the comfort zone is above 100% humidity at {@temperature} °C"
  }
}

pub fn read_zone(file: [u8], saturation: Table) -> Zone {
  csv = Sheet.read(file, ["temp_c"])
  is_relative = csv.one_of(["rh", "g_per_kg"]) == "rh"
  comfort = Zone(csv.rows.map(row => {
    temperature = csv.cell(row, "temp_c").covered_temperature(saturation)
    if is_relative {
      return saturation.air_at(temperature, csv.cell(row, "rh").humidity())
    }

    water = csv.cell(row, "g_per_kg").water()
    if water > saturation.capacity(temperature) { fail ZoneInFog { temperature } }
    Air { temperature, water }
  }))

  // The curve sags, so an edge can pass above it even though both of its corners are below.
  for row in saturation.rows {
    if comfort.edges.any(edge => passes_above(edge, row)) {
      fail ZoneInFog { temperature: row.temperature }
    }
  }

  comfort
}

fn passes_above(edge: Segment, point: Air) -> Bool {
  direction = (edge.end.temperature - edge.start.temperature).units.sign()
  edge.spans(point.temperature) and edge.side(point) * direction < 0
}
