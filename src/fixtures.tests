// Values that the tests of several modules share.
import ./air { Air, Temperature, Water }
import ./damper { Damper }
import ./reading { Method }
import ./readings { Readings }
import ./saturation { Table }
import ./survey { Survey }
import ./weather { Weather }
import ./zone { Zone }

pub fn point(temperature: Temperature, water: Water) -> Air { Air { temperature, water } }

pub fn sea_level() -> Table {
  Table([
    point(-20, 0.64),
    point(-10, 1.61),
    point(0, 3.79),
    point(5, 5.42),
    point(10, 7.66),
    point(15, 10.69),
    point(20, 14.76),
    point(25, 20.17),
    point(30, 27.33),
    point(40, 49.14),
  ])
}

// From 20 to 26 °C, and from about 30 to 60% humidity.
pub fn usual_zone() -> Zone {
  Zone([point(20, 4), point(26, 6), point(26, 12), point(20, 9)])
}

// A U, whose notch runs from 22 to 24 °C and down to 6 g/kg.
pub fn notched_zone() -> Zone {
  Zone([
    point(20, 4),
    point(26, 4),
    point(26, 10),
    point(24, 10),
    point(24, 6),
    point(22, 6),
    point(22, 10),
    point(20, 10),
  ])
}

pub fn log_of(rows: [Text]) -> Text {
  "time,indoor_c,indoor_rh,outdoor_c,outdoor_rh\n{rows.join("\n")}\n"
}

pub fn weather_of(rows: [Text]) -> Weather {
  Weather.read("time,outdoor_c,outdoor_rh\n{rows.join("\n")}\n", sea_level())
}

pub fn survey_of(rows: [Text], method: Method = Method {}, damper: Damper? = none) -> Survey {
  Survey(Readings.read(log_of(rows), sea_level(), method), sea_level(), usual_zone(), 0.7, damper)
}

pub fn averaged() -> Method { Method { is_averaged: true } }

// Two hours to heat, one to air, a comfortable one with a wet wall, and an impossible one.
pub const mixed_day: List<Text> = [
  "2026-01-05 00:00,17,50,2,80",
  "2026-01-05 01:00,28,40,15,60",
  "2026-01-05 02:00,21,104,2,80",
  "2026-01-05 03:00,21,55,-15,80",
  "2026-01-05 04:00,18.5,45,2,80",
]

// An hour of each class, with the label and the wall that it should get.
pub data Case { label: Str, readings: Str, is_wet: Bool = false }

pub const cases = [
  Case { label: "Comfortable", readings: "21,55,-15,80", is_wet: true },
  Case { label: "Let in outdoor air", readings: "28,40,15,60" },
  Case { label: "Heat", readings: "17,50,2,80" },
  Case { label: "Cool", readings: "29,35,33,40" },
  Case { label: "Dry", readings: "23,80,25,90" },
  Case { label: "Humidify", readings: "23,15,0,50" },
  Case { label: "Heat and dry", readings: "19,95,10,90", is_wet: true },
  Case { label: "Heat and humidify", readings: "17,20,-5,80" },
  Case { label: "Cool and dry", readings: "30,60,32,70" },
  Case { label: "Cool and humidify", readings: "30,10,35,5" },
]

// The nth case lasts for n hours of day n, so that no two counts are the same.
pub fn room_with_every_case() -> Survey {
  var rows = List<Text>()
  for i, case in cases {
    for hour in 0..=i {
      rows.push("2026-01-{(i + 1).zero_pad(2)} 0{hour}:00,{case.readings}")
    }
  }

  survey_of(rows)
}
