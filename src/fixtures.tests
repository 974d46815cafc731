// Values that the tests of several modules share.
import ./air { Air, Temperature, Water }
import ./saturation { Table }
import ./zone { Zone }

pub fn point(temperature: Temperature, water: Water) -> Air { Air { temperature, water } }

pub fn sea_level() -> Table {
  Table([
    point(-20, 0.64),
    point(-10, 1.61),
    point(0, 3.79),
    point(5, 5.42),
    point(10, 7.66),
    point(15, 10.69),
    point(20, 14.76),
    point(25, 20.17),
    point(30, 27.33),
    point(40, 49.14),
  ])
}

// From 20 to 26 °C, and from about 30 to 60% humidity.
pub fn usual_zone() -> Zone {
  Zone([point(20, 4), point(26, 6), point(26, 12), point(20, 9)])
}

// A U, whose notch runs from 22 to 24 °C and down to 6 g/kg.
pub fn notched_zone() -> Zone {
  Zone([
    point(20, 4),
    point(26, 4),
    point(26, 10),
    point(24, 10),
    point(24, 6),
    point(22, 6),
    point(22, 10),
    point(20, 10),
  ])
}

pub fn log_of(rows: [Str]) -> Text {
  "time,indoor_c,indoor_rh,outdoor_c,outdoor_rh\n{rows.join("\n")}\n"
}
