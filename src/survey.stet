// All that's known about a room. The report and the chart both show this, and decide nothing.
import ./damper { Damper }
import ./hourly
import ./reading { Reading }
import ./readings { Readings }
import ./remedy { Advice, Remedy, advise }
import ./saturation { Table }
import ./sheet { Flaw }
import ./wall { Factor, Wall }
import ./zone { Zone }

pub data Hour {
  rows: ProofOnly<List<Reading>>,
  row_count: Int,
  reading: Reading,  // the rows' means
  advice: Advice,
  walls: List<Wall>,  // one for each row, since the means could hide or invent condensation
}

pub type Survey {
  pub readonly saturation: Table,
  pub readonly zone: Zone,
  pub readonly wall_factor: Factor,
  pub readonly damper: Damper?,  // none if any share of outdoor air can be let in
  pub readonly is_averaged: Bool,
  pub readonly hours: List<Hour>,
  pub readonly left_off: List<Flaw>,
  pub readonly outdoor_left_off: List<Flaw>?,  // none if there's no outdoor file
}
  claim every hour in @hours {
    hour.advice.is_sound(@zone, hour.reading.indoor.air, hour.reading.outdoor.air)
  }
  claim every hour in @hours {
    hour.advice.remedy.is_simplest(
      @zone, hour.reading.indoor.air, hour.reading.outdoor.air, @damper,
    )
  }
  claim every hour in @hours { hour.advice.suits(@damper, @zone) }
  // With a damper, the share that's written is the very one that's in the zone.
  claim every hour in @hours {
    if hour.advice.remedy == :airing and @damper is not none {
      hour.advice.amount == "{hour.advice.outcome.part}% outdoor air"
    }
  }
  claim every hour in @hours {
    hourly.is_mean_of(hour.reading, hour.rows) and hour.reading.is_possible(@saturation)
  }
  claim every hour in @hours { hour.row_count == hour.rows.size }
  claim every hour in @hours { hour.has_its_rows_walls(@wall_factor, @saturation) }

spec fn Hour.has_its_rows_walls(self, factor: Factor, saturation: Table) -> Bool {
  @walls.size == @rows.size and every i, row in @rows {
    @walls[i].follows_from(row.indoor.air, row.outdoor.air.temperature, factor, saturation)
  }
}

pub fn Survey.new(
  log: Readings,
  saturation: Table,
  zone: Zone,
  wall_factor: Factor,
  damper: Damper? = none,
) -> Survey {
  proved require every reading in log.valid { reading.is_possible(saturation) }
  claim result.is_made_from(log)
  claim identical(result.zone, zone) and identical(result.saturation, saturation)
  claim result.wall_factor == wall_factor
  claim result.damper == damper

  // Averaging never hides or invents condensation.
  claim every hour in result.hours {
    hour.is_at_risk() == any row in hour.rows {
      Wall.between(row.indoor.air, row.outdoor.air.temperature, wall_factor, saturation).is_wet
    }
  }

  // One row at 100% indoors is enough, whatever the weather and the wall.
  claim every hour in result.hours {
    every row in hour.rows {
      if row.indoor.humidity == 100 { hour.is_at_risk() }
    }
  }

  groups = hourly.split(log)
  prove every rows in groups {
    every row in rows { row.is_possible(saturation) }
  }

  // With `groups.map` here, the prover fails on `map`'s own claims.
  hours = List.filled_by(groups.size, i => Hour(groups[i], saturation, zone, wall_factor, damper))
  Survey {
    saturation,
    zone,
    wall_factor,
    damper,
    is_averaged: log.is_averaged,
    hours,
    left_off: log.left_off,
    outdoor_left_off: log.outdoor_left_off,
  }
}

pub spec fn Survey.is_made_from(self, log: Readings) -> Bool {
  hourly.is_split_into(log, @hours.map(hour => hour.rows))
    and (log.is_averaged or @hours.map(hour => hour.reading) == log.valid)
    and @is_averaged == log.is_averaged
    and @left_off == log.left_off
    and @outdoor_left_off == log.outdoor_left_off
}

fn Hour.new(
  rows: List<Reading>,
  saturation: Table,
  zone: Zone,
  factor: Factor,
  damper: Damper?,
) -> Hour {
  claim result.rows == rows and result.has_its_rows_walls(factor, saturation)
  claim if rows is [only] and only.is_possible(saturation) { result.reading == only }
  claim every row in result.rows {
    if row.is_possible(saturation) and row.indoor.humidity == 100 { result.is_at_risk() }
  }

  reading = hourly.mean(rows, saturation)
  advice = advise(zone, reading.indoor.air, reading.outdoor.air, damper)
  walls =
    rows.map(row => Wall.between(row.indoor.air, row.outdoor.air.temperature, factor, saturation))
  Hour { rows: proof_only(rows), row_count: rows.size, reading, advice, walls }
}

pub fn Hour.is_at_risk(self) -> Bool {
  claim result == any wall in @walls { wall.is_wet }

  @walls.any(wall => wall.is_wet)
}

// A line of the legend.
pub data Tally { remedy: Remedy, hours: Int }

pub fn Survey.tallies(self) -> List<Tally> {
  claim result.map(tally => tally.remedy) == Remedy.all
  claim every tally in result {
    tally.hours == @hours.count(hour => hour.advice.remedy == tally.remedy)
  }

  claim result.sum(tally => tally.hours) == @hours.size

  Remedy.all.map(remedy => Tally {
    remedy,
    hours: @hours.count(hour => hour.advice.remedy == remedy),
  })
}

pub type Share = Decimal(1)

// Each tally's percentage, rounded so that they add up to 100. They're all 0 if there are no hours.
pub fn percentages(tallies: [Tally]) -> List<Share> {
  if tallies.all(tally => tally.hours == 0) { return tallies.map(_ => Share(0)) }
  Share(100).split_by_weights(tallies.map(tally => tally.hours)) else panic("no count is negative")
}

pub fn Survey.wet_wall_hours(self) -> Int { @hours.count(hour => hour.is_at_risk()) }

pub fn Survey.rows_used(self) -> Int { @hours.sum(hour => hour.row_count) }

pub Hour is Shown {
  fn text(self) -> Text {
    how_many = if @row_count > 1 { " ({@row_count} rows)" } else { "" }
    var text = "{@reading.time}{how_many}: {@reading.indoor} indoors, {@reading.outdoor} outdoors."
    text += " {@advice.remedy.label}"
    if @advice.amount is some(amount) { text += ": {amount}" }

    wet = @walls.filter(wall => wall.is_wet)
    if wet.min_by(wall => wall.surface) is some(coldest) {
      text += ". Condensation risk on a wall at {coldest.surface} °C"
      if @row_count > 1 { text += " in {wet.size} of {@row_count} rows" }
    }

    text + "."
  }
}
