// Brings the sites and the weather together, a station at a time on all cores.
import parallel
import ./rows { BadInput, Names }
import ./sites { Codes, Coding, SiteSet }
import ./units { Site }
import ./weather { Climate, Filled }

// `by_station` has something about each of a station's sites, in order of rank.
pub data Forecast<T> { sites: SiteSet, by_station: List<T> }

// The weather has to have passed `check`. A station that has none of the sites gets `nothing`.
pub fn make<T: Copy + Owned>(
  climate: Climate,
  wanted: [Codes],
  nothing: T,
  predict: pure fn(Filled, [Site]) -> T,
) -> Forecast<T> {
  different = SiteSet(Coding(climate.rules.terrain), climate.station_count(), wanted)
  by_station = parallel.filled_by(climate.station_count(), station => {
    local = different.at_station(station)
    if local.is_empty() { return nothing }
    predict(climate.fill(station) catch _ { panic("the weather was checked") }, local)
  })

  Forecast { sites: different, by_station }
}

// Fails for the first stand whose weather can't be filled in. A station that no stand uses doesn't
// need any.
pub fn check(climate: Climate, stations: Names, stands: [Codes]) fails BadInput {
  lacks = parallel.filled_by(climate.station_count(), station => climate.lack(station))
  if lacks.all(lack => lack is none) { return }

  coding = Coding(climate.rules.terrain)
  parallel.each_index(stands.size, piece => {
    for row in 0..stands[piece].size() {
      station = coding.station(stands[piece].get(row))
      lack = lacks[station] else continue
      need = "station {stations.all[station]} needs month {lack.month}"
      fail BadInput { message: "{need}, to fill in its weather for {lack.date}" }
    }
  })
}
