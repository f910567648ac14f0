// Brings the inputs together, and predicts each stand's season.
import ./calendar { Calendar }
import ./development
import ./normals { Normals }
import ./places { Stands }
import ./rows { BadInput, Names }
import ./thresholds { Thresholds }
import ./units { Temperatures }
import ./weather { Coverage, Record }

// The outlooks are in the order of the stands' names.
pub data Forecast { rules: Thresholds, stands: Names, outlooks: List<Outlook> }

pub data Outlook { calendar: Calendar, coverage: Coverage }

pub fn make(
  rules: Thresholds,
  stations: Names,
  take stands: Stands,
  records: [Record],
  usual: Normals,
) -> Forecast {
  // A station that no stand uses doesn't need any weather.
  in_use = Set.of(stands.sites.map(site => site.station))
  var days = List.filled(records.size, List<Temperatures>()), coverages = Map<Size, Coverage>()
  for station in in_use {
    filled = records[station].fill(rules, usual, station) catch e {
      lack = "station {stations.all[station]} needs month {e.month}"
      fail BadInput { message: "{lack}, to fill in its weather for {e.date}" }
    }

    coverages[station] = filled.coverage
    days[station] = filled.days
  }

  var outlooks = List<Outlook>()
  for index, calendar in take development.predict(rules, days, stands.sites) {
    coverage = coverages.get(stands.sites[index].station) else panic("its station is in use")
    outlooks.push(Outlook { calendar, coverage })
  }

  Forecast { rules, stands: stands.names, outlooks }
}
