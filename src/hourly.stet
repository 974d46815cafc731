// Gathers a log's rows into hours, and takes an hour's means.
import ./reading { Reading }
import ./readings { Readings }
import ./sample { Sample }
import ./saturation { Table }

// Each hour's rows. Hours come in the order of their first rows.
pub fn split(log: Readings) -> List<List<Reading>> {
  claim is_split_into(log, result)
  claim every rows in result {
    every row in rows { log.valid.has(row) }
  }

  if not log.is_averaged { return log.valid.map(reading => [reading]) }
  log.valid.group_by(reading => reading.when.hour).values()
}

// Every row that's used is in exactly one of these hours, and they have no other rows.
pub spec fn is_split_into(log: Readings, hours: [List<Reading>]) -> Bool {
  if not log.is_averaged {
    return hours.size == log.valid.size and every i, rows in hours { rows == [log.valid[i]] }
  }

  (every rows in hours {
    rows.size > 0 and rows == log.valid.filter(row => row.when.hour == rows[0].when.hour)
  })
    and (every i in 0..hours.size {
      every j in 0..i { hours[j][0].when.hour != hours[i][0].when.hour }
    })
    and every row in log.valid {
      any rows in hours { rows[0].when.hour == row.when.hour }
    }
}

// What stands for an hour on the chart: its first row's time, with the means of all its rows.
pub fn mean(rows: [Reading], saturation: Table) -> Reading {
  require rows.size > 0
  claim is_mean_of(result, rows) and result.is_possible(saturation)
  claim if rows is [only] and only.is_possible(saturation) { result == only }

  Reading {
    ..rows[0],
    indoor: Sample.mean(rows.map(row => row.indoor), saturation),
    outdoor: Sample.mean(rows.map(row => row.outdoor), saturation),
  }
}

pub spec fn is_mean_of(reading: Reading, rows: [Reading]) -> Bool {
  rows.size > 0
    and reading == Reading { ..rows[0], indoor: reading.indoor, outdoor: reading.outdoor }
    and reading.indoor.is_mean_of(rows.map(row => row.indoor))
    and reading.outdoor.is_mean_of(rows.map(row => row.outdoor))
}
