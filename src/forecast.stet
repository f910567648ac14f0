// Brings the inputs together, and predicts each stand's season.
import parallel
import ./calendar { Calendar }
import ./development
import ./places { Stands }
import ./roster { Index, Roster }
import ./rows { BadInput, Names }
import ./sites { Codes, Coding, SiteSet }
import ./thresholds { Thresholds }
import ./units { Site, Temperatures, Tenths }
import ./weather { Climate, Coverage }

// The outlooks are in the order of the stands' names.
pub data Forecast { rules: Thresholds, stands: Roster, index: Index, outlooks: List<Outlook> }

pub data Outlook { calendar: Calendar, coverage: Coverage }

pub fn make(rules: Thresholds, stations: Names, take stands: Stands, climate: Climate) -> Forecast {
  different = SiteSet(Coding(rules.terrain), stations.all.size, stands.sites)
  by_station = parallel.filled_by(stations.all.size, station => {
    // A station that no stand uses doesn't need any weather.
    local = different.at_station(station).map(site => Site { ..site, station: 0 })
    if local.is_empty() { return List<Outlook>() }

    filled = climate.fill(station)
    days = List.filled_by(filled.means.size, day => Temperatures {
      mean: Tenths.units(filled.means[day]),
      max: Tenths.units(filled.highs[day]),
    })

    development.predict(rules, [days], local)
      .map(calendar => Outlook { calendar, coverage: filled.coverage })
  }) catch _ {
    fail first_lack(stations, different, stands.sites, climate)
  }

  var outlooks = List<Outlook>()
  for codes in stands.sites {
    different.locate(codes, (_, station, rank) => outlooks.push(by_station[station][rank]))
  }

  Forecast { rules, stands: stands.roster, index: stands.index, outlooks }
}

// Describes the first stand's station whose weather can't be filled in.
fn first_lack(stations: Names, different: SiteSet, pieces: [Codes], climate: Climate) -> BadInput {
  var in_use = Set<Size>()
  for codes in pieces {
    different.locate(codes, (_, station, _) => { in_use.add(station) })
  }

  for station in in_use {
    _ = climate.fill(station) catch e {
      lack = "station {stations.all[station]} needs month {e.month}"
      return BadInput { message: "{lack}, to fill in its weather for {e.date}" }
    }
  }

  panic("one of them failed before")
}
