import ./air { Temperature, Water }
import ./damper { Step }
import ./fixtures { notched_zone, point, usual_zone }

fn summary(zone: Zone, indoor: Air, outdoor: Air, damper: Damper? = none) -> Text {
  advice = advise(zone, indoor, outdoor, damper)
  "{advice.remedy.label}: {advice.amount else "nothing"}"
}

// The outdoor air is the same as the room's, so it's of no use.
fn without_airing(temperature: Temperature, water: Water) -> Text {
  summary(usual_zone(), point(temperature, water), point(temperature, water))
}

test "each side of the zone has its remedy" {
  expect without_airing(23, 8) == "Comfortable: nothing"
  expect without_airing(18.5, 6) == "Heat: +1.50 °C"
  expect without_airing(29, 10) == "Cool: -3.00 °C"
  expect without_airing(23, 13) == "Dry: -2.500 g/kg"
  expect without_airing(23, 3) == "Humidify: +2.000 g/kg"
  expect without_airing(19, 13) == "Heat and dry: +1.00 °C and -4.000 g/kg"
  expect without_airing(17, 3) == "Heat and humidify: +3.00 °C and +1.000 g/kg"
  expect without_airing(30, 16) == "Cool and dry: -4.00 °C and -4.000 g/kg"
  expect without_airing(30, 3) == "Cool and humidify: -4.00 °C and +3.000 g/kg"
}

test "of two single changes that would do, the smaller is chosen" {
  expect without_airing(22, 11) == "Dry: -1.000 g/kg"
  leaning = Zone([point(22, 2), point(28, 2), point(26, 12), point(20, 12)])
  expect summary(leaning, point(21, 4), point(21, 4)) == "Heat: +0.60 °C"
}

test "one change is simpler than two, even if it only reaches a corner" {
  expect without_airing(19, 12) == "Heat: +7.00 °C"
  expect without_airing(26, 15) == "Dry: -3.000 g/kg"
}

test "airing can work when the outdoor air is itself uncomfortable" {
  expect summary(usual_zone(), point(28, 10), point(12, 7))
    == "Let in outdoor air: 12.5% outdoor air"
}

test "outdoor air that stops short of the zone, or passes it by, is no remedy" {
  expect advise(usual_zone(), point(28, 10), point(26, 10)).remedy == :airing
  expect advise(usual_zone(), point(28, 10), point(26.01, 10)).remedy == :cool
  expect advise(usual_zone(), point(28, 11.5), point(22, 16)).remedy == :cool
  expect advise(usual_zone(), point(21, 11), point(0, 3)).remedy == :dry
  expect advise(notched_zone(), point(23, 12), point(23, 7)).remedy == :dry
}

test "air that's barely outside the zone isn't given an amount of zero" {
  expect without_airing(23, 10.501) == "Dry: -0.001 g/kg"
  expect without_airing(23, 4.999) == "Humidify: +0.001 g/kg"
  expect without_airing(30, 12.001) == "Cool and dry: -4.00 °C and -0.001 g/kg"
  expect summary(usual_zone(), point(26.01, 8), point(-20, 0.5))
    == "Let in outdoor air: 0.1% outdoor air"
}

test "an amount that falls between two digits is rounded up, so that it's enough" {
  // These need 1.002 °C, 1.3333… g/kg and 33.33…%.
  expect without_airing(19, 9.001) == "Heat: +1.01 °C"
  expect without_airing(21, 3) == "Humidify: +1.334 g/kg"
  expect summary(usual_zone(), point(27, 8), point(24, 8))
    == "Let in outdoor air: 33.4% outdoor air"
}

test "an amount says so if rounding it up goes right through the zone" {
  // Only a mix of exactly one third touches the corner at 26 °C and 12 g/kg.
  expect summary(usual_zone(), point(27, 11), point(24, 14))
    == "Let in outdoor air: almost 33.4% outdoor air"

  spike = Zone([point(20, 4), point(21, 4), point(23, 10)])
  expect summary(spike, point(19, 9.999), point(19, 9.999)) == "Heat: almost +4.00 °C"
}

test "air at the far corners of the chart gets an amount too" {
  zone = Zone([point(-273.15, 0), point(1000, 0), point(1000, 1_000_000)])
  indoor = point(-273.15, 1_000_000)
  expect summary(zone, indoor, point(1000, 0)) == "Let in outdoor air: 50.0% outdoor air"
  expect summary(zone, indoor, indoor) == "Heat: +1273.15 °C"
}

test "a comfortable room isn't aired" {
  expect advise(usual_zone(), point(20, 4), point(23, 8)).remedy == :comfortable
}

// Both airs hold 8 g/kg. At that level the usual zone runs from 20 to 26 °C, and so does the
// notched one, apart from its gap between 22 and 24 °C.
fn in_steps(step: Step, zone: Zone, indoor: Temperature, outdoor: Temperature) -> Text {
  summary(zone, point(indoor, 8), point(outdoor, 8), Damper { step })
}

test "a share is rounded up to a damper's next setting, unless it's exactly one" {
  expect in_steps(25, usual_zone(), 27, 19.5) == "Let in outdoor air: 25% outdoor air"
  expect in_steps(25, usual_zone(), 28, 20) == "Let in outdoor air: 25% outdoor air"
  expect in_steps(25, usual_zone(), 28, 20.01) == "Let in outdoor air: 50% outdoor air"
}

test "every damper can be fully open" {
  expect in_steps(each(1..=100), usual_zone(), 28, 26) == "Let in outdoor air: 100% outdoor air"
}

test "a room isn't aired if its damper steps right over the zone" {
  expect in_steps(50, usual_zone(), 27, 13) == "Let in outdoor air: 50% outdoor air"
  expect in_steps(50, usual_zone(), 27, 12.99) == "Cool: -1.00 °C"

  // Only a mix of exactly one third touches the zone, and no damper has that.
  expect summary(usual_zone(), point(27, 11), point(24, 14), Damper { step: each(1..=100) })
    == "Cool: -1.00 °C"
  expect summary(usual_zone(), point(30, 16), point(10, 2), Damper { step: 100 })
    == "Cool and dry: -4.00 °C and -4.000 g/kg"
}

test "a setting that falls in a notch gives way to a higher one that's in the zone" {
  // A quarter gives 22.88 °C, and a half gives 19.25 °C.
  expect in_steps(25, notched_zone(), 26.5, 12) == "Cool: -0.50 °C"

  // Here they give 23.5 and 20.5 °C.
  expect in_steps(25, notched_zone(), 26.5, 14.5) == "Let in outdoor air: 50% outdoor air"
}

test "a damper changes nothing for a room that wouldn't be aired" {
  expect in_steps(25, usual_zone(), 23, 22) == "Comfortable: nothing"
  expect in_steps(25, usual_zone(), 18.5, each(12, 18.5)) == "Heat: +1.50 °C"
}
