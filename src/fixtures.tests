// Values that the tests of several modules share.
import ./air { Air, Temperature, Water }
import ./saturation { Table }

pub fn point(temperature: Temperature, water: Water) -> Air { Air { temperature, water } }

pub fn sea_level() -> Table {
  Table([
    point(-20, 0.64),
    point(-10, 1.61),
    point(0, 3.79),
    point(5, 5.42),
    point(10, 7.66),
    point(15, 10.69),
    point(20, 14.76),
    point(25, 20.17),
    point(30, 27.33),
    point(40, 49.14),
  ])
}
