// Brings the sites and the weather together, a station at a time on all cores.
import parallel
import ./rows { BadInput, Names }
import ./sites { Codes, Coding, SiteSet }
import ./units { Site }
import ./weather { Climate, Filled, Unfillable }

// Thousands of short lists would waste memory, so this many stations share one.
const stations_per_shelf = 64

// A station's part of its shelf has `per_site` items for each site, in order of rank.
data Span { start: u32, per_site: u32 }

// Some items for each of the different sites.
pub type Forecast<T> { sites: SiteSet, spans: List<Span>, pub readonly shelves: List<List<T>> }

// The weather has to have passed `check`. `predict` returns the same number of items for each site.
pub fn make<T: Plain>(
  climate: Climate,
  wanted: [Codes],
  predict: pure fn(Filled, [Site]) -> List<T>,
) -> Forecast<T> {
  stations = climate.station_count()
  different = SiteSet(Coding(climate.rules.terrain), stations, wanted)
  var spans = List.filled(stations, Span { start: 0, per_site: 0 })
  var shelves = List.filled(stations.ceil_div(stations_per_shelf), List<T>())
  parallel.each_index(shelves.size, shelf => {
    var lists = List<List<T>>(), size = 0
    for at, edit span in spans.chunk_up_to(shelf, stations_per_shelf) {
      station = shelf * stations_per_shelf + at
      local = different.at_station(station)
      if local.is_empty() { continue }

      items = predict(climate.fill(station) catch _ { panic("the weather was checked") }, local)
      span = Span { start: u32(size), per_site: u32(items.size / local.size) }
      size += items.size
      lists.push(items)
    }

    shelves[shelf].reserve_exact(size)
    for items in lists { shelves[shelf].extend(items) }
  })

  Forecast { sites: different, spans, shelves }
}

pub fn Forecast.most_per_site(self) -> Size { @spans.map(span => span.per_site).max() else 0 }

// Returns the items for each of these sites, and starts to fetch them.
pub inline fn Forecast.find(self, codes: Codes) -> List<[T]> {
  from self

  @sites.locate(codes, (station, rank) => {
    (shelf, span) = (@shelves[station / stations_per_shelf][..], @spans[station])
    start = span.start + rank * span.per_site
    shelf.prefetch(start)
    shelf[start..start + span.per_site]
  })
}

// Returns what keeps each station's weather from being filled in.
pub fn lacks(climate: Climate) -> List<Unfillable?> {
  parallel.filled_by(climate.station_count(), station => climate.lack(station))
}

// Fails for the first stand whose weather can't be filled in. A station that no stand uses doesn't
// need any.
pub fn check(by_station: [Unfillable?], stations: Names, coding: Coding, stands: [Codes])
    fails BadInput {
  parallel.each_index(stands.size, piece => {
    for row in 0..stands[piece].size() {
      station = coding.station(stands[piece].get(row))
      lack = by_station[station] else continue
      need = "station {stations.all[station]} needs month {lack.month}"
      fail BadInput { message: "{need}, to fill in its weather for {lack.date}" }
    }
  })
}
