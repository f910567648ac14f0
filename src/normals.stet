// Each station's usual temperatures by month, from normals.csv.
import csv
import time
import ./rows { Name, Names, Refusal }
import ./units { Celsius, Temperatures, along_line }

// A month's normal is taken to hold on this day of it.
const middle = 15

data NormalRow { station: Name, month: time.Month, mean: Celsius, max: Celsius }

NormalRow is csv.Csv

pub type Normals { by_station_and_month: Map<(Size, time.Month), Temperatures> }

pub data MissingNormal { month: time.Month }

pub fn Normals.empty() -> Normals { Normals { by_station_and_month: Map() } }

pub fn read(text: Str, stations: Names) -> Normals {
  var normals = Normals.empty()
  rows.read<NormalRow>(text, row => {
    key = (stations.number_of(row.station), row.month)
    if row.mean > row.max { fail Refusal { reason: "the mean is above the maximum" } }
    if normals.by_station_and_month.has(key) {
      fail Refusal { reason: "station {row.station} has month {row.month} twice" }
    }

    normals.by_station_and_month[key] = Temperatures { mean: row.mean, max: row.max }
  })

  normals
}

// Returns the usual weather on a date, from a straight line between the middles of two months.
pub fn Normals.on(self, station: Size, date: time.Date) -> Temperatures {
  is_late = date.day >= middle
  month = if is_late { date.month } else if date.month == 1 { 12 } else { date.month - 1 }
  length = time.days_in_month(date.year, month)
  passed = date.day - middle + if is_late { 0 } else { length }

  start = @of_month(station, month)
  end = @of_month(station, month % 12 + 1)
  Temperatures {
    mean: along_line(start.mean, end.mean, passed, u16(length)),
    max: along_line(start.max, end.max, passed, u16(length)),
  }
}

fn Normals.of_month(self, station: Size, month: time.Month) -> Temperatures {
  @by_station_and_month.get((station, month)) else fail MissingNormal { month }
}
