// Brings the inputs together, and predicts each stand's season.
import ./calendar { Calendar }
import ./development
import ./places { Stands }
import ./roster { Index, Roster }
import ./rows { BadInput, Names }
import ./sites { Coding }
import ./thresholds { Thresholds }
import ./units { Temperatures, Tenths }
import ./weather { Climate, Coverage }

// The outlooks are in the order of the stands' names.
pub data Forecast { rules: Thresholds, stands: Roster, index: Index, outlooks: List<Outlook> }

pub data Outlook { calendar: Calendar, coverage: Coverage }

pub fn make(rules: Thresholds, stations: Names, take stands: Stands, climate: Climate) -> Forecast {
  coding = Coding(rules.terrain)
  all = stands.sites.flat_map(
    codes => List.filled_by(codes.size(), row => coding.site(codes.get(row)))
  )

  // A station that no stand uses doesn't need any weather.
  in_use = Set.of(all.map(site => site.station))
  var days = List.filled(stations.all.size, List<Temperatures>()), coverages = Map<Size, Coverage>()
  for station in in_use {
    filled = climate.fill(station) catch e {
      lack = "station {stations.all[station]} needs month {e.month}"
      fail BadInput { message: "{lack}, to fill in its weather for {e.date}" }
    }

    coverages[station] = filled.coverage
    days[station] = List.filled_by(filled.means.size, day => Temperatures {
      mean: Tenths.units(filled.means[day]),
      max: Tenths.units(filled.highs[day]),
    })
  }

  var outlooks = List<Outlook>()
  for index, calendar in take development.predict(rules, days, all) {
    coverage = coverages.get(all[index].station) else panic("its station is in use")
    outlooks.push(Outlook { calendar, coverage })
  }

  Forecast { rules, stands: stands.roster, index: stands.index, outlooks }
}
