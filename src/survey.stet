// All that's known about a room. The report and the chart both show this, and decide nothing.
import ./readings { Reading, Readings }
import ./remedy { Advice, Remedy, advise }
import ./saturation { Table }
import ./sheet { Flaw }
import ./wall { Factor, Wall }
import ./zone { Zone }

pub data Hour { reading: Reading, advice: Advice, amount: Text?, wall: Wall }

pub type Survey {
  pub readonly saturation: Table,
  pub readonly zone: Zone,
  pub readonly wall_factor: Factor,
  pub readonly hours: List<Hour>,
  pub readonly left_off: List<Flaw>,
}
  claim every hour in @hours {
    hour.advice.is_sound(@zone, hour.reading.indoor.air, hour.reading.outdoor.air)
  }
  claim every hour in @hours {
    hour.advice.remedy.is_simplest(@zone, hour.reading.indoor.air, hour.reading.outdoor.air)
  }
  claim every hour in @hours {
    hour.wall.follows_from(
      hour.reading.indoor.air, hour.reading.outdoor.air.temperature, @wall_factor, @saturation,
    )
  }

pub fn Survey.new(log: Readings, saturation: Table, zone: Zone, wall_factor: Factor) -> Survey {
  claim result.hours.map(hour => hour.reading) == log.valid and result.left_off == log.left_off
  claim identical(result.zone, zone) and identical(result.saturation, saturation)
  claim result.wall_factor == wall_factor

  hours = log.valid.map(reading => {
    (indoor, outdoor) = (reading.indoor.air, reading.outdoor.air)
    advice = advise(zone, indoor, outdoor)
    Hour {
      reading,
      advice,
      amount: advice.amount(zone),
      wall: Wall.between(indoor, outdoor.temperature, wall_factor, saturation),
    }
  })

  Survey { saturation, zone, wall_factor, hours, left_off: log.left_off }
}

// A line of the legend.
pub data Tally { remedy: Remedy, hours: Int }

pub fn Survey.tallies(self) -> List<Tally> {
  claim result.map(tally => tally.remedy) == Remedy.all
  claim every tally in result {
    tally.hours == @hours.count(hour => hour.advice.remedy == tally.remedy)
  }

  claim result.sum(tally => tally.hours) == @hours.size

  Remedy.all.map(remedy => Tally {
    remedy,
    hours: @hours.count(hour => hour.advice.remedy == remedy),
  })
}

pub type Share = Decimal(1)

// Each tally's percentage, rounded so that they add up to 100. They're all 0 if there are no hours.
pub fn percentages(tallies: [Tally]) -> List<Share> {
  if tallies.all(tally => tally.hours == 0) { return tallies.map(_ => Share(0)) }
  Share(100).split_by_weights(tallies.map(tally => tally.hours)) else panic("no count is negative")
}

pub fn Survey.wet_wall_hours(self) -> Int { @hours.count(hour => hour.wall.is_wet) }

pub Hour is Shown {
  fn text(self) -> Text {
    var text = "{@reading.time}: {@reading.indoor} indoors, {@reading.outdoor} outdoors."
    text += " {@advice.remedy.label}"
    if @amount is some(amount) { text += ": {amount}" }
    if @wall.is_wet {
      text += ". Condensation risk on a wall at {@wall.surface} °C"
    }

    text + "."
  }
}
