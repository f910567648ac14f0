// Brings the sites and the weather together, a station at a time on all cores.
part proofs/forecast

import parallel
import ./rows { BadInput, Names }
import ./sites { Codes, Coding, SiteSet }
import ./units { Site }
import ./weather { Climate, Filled, Unfillable }

// Thousands of short lists would waste memory, so this many stations share one.
const stations_per_shelf = 64

// A station's part of its shelf has `per_site` items for each site, in order of rank.
data Span { start: u32, per_site: u32 }

// Some items for each of the different sites.
pub type Forecast<T> {
  pub readonly sites: SiteSet,
  spans: List<Span>,
  pub readonly shelves: List<List<T>>,
}

pub spec fn Forecast.has(self, code: Size) -> Bool {
  @sites.has(code) and @sites.coding.station(code) < @spans.size
}

// The items for one site.
pub spec fn Forecast.at(self, code: Size) -> [T] {
  opaque

  station = @sites.coding.station(code)
  span = @spans.get(station) else return []
  shelf = @shelves.get(station / stations_per_shelf) else return []
  start = span.start + @sites.rank(code) * span.per_site
  if 0 <= start <= shelf.size - span.per_site { shelf[start..start + span.per_site] } else { [] }
}

// One site's part of a list that has `size` items for each.
pub spec fn own_part<T: Exact>(items: [T], rank: Int, size: Int) -> [T] {
  opaque

  start = rank * size
  if 0 <= start <= start + size <= items.size { items[start..start + size] } else { [] }
}

pub data Predicted<T> { per_site: Size, items: List<T> }

// Returns none if the station has sites, and its weather can't be filled in. If this is inlined,
// the reports' proofs no longer know that `predict` has returned.
pub fn predict_station<T: Plain>(
  climate: Climate,
  different: SiteSet,
  station: Size,
  predict: pure fn(Size, Filled, [Site]) -> List<T>,
) -> Predicted<T>? {
  local = different.at_station(station)
  if local.is_empty() { return Predicted { per_site: 0, items: [] } }

  items = predict(station, climate.fill(station) catch _ { return none }, local)
  Predicted { per_site: items.size / local.size, items }
}

// The weather has to have passed `check`. `predict` is given a station, its weather and its sites,
// and returns the same number of items for each site.
pub fn make<T: Plain>(
  climate: Climate,
  wanted: [Codes],
  predict: pure fn(Size, Filled, [Site]) -> List<T>,
) -> Forecast<T> {
  claim result.sites.coding == Coding(climate.rules.terrain)

  // Each site has its own part of what was predicted for its own station.
  claim every code: Size {
    if result.has(code) {
      predict_station(climate, result.sites, result.sites.coding.station(code), predict)
          is some(all)
        and identical(result.at(code), own_part(all.items, result.sites.rank(code), all.per_site))
    }
  } by {
    station = result.sites.coding.station(code)
    if predict_station(climate, result.sites, station, predict) is some(all)
        and result.sites.at_station(station) returns local
        and result.has(code) {
      site_is_on_its_shelf(result, code, all, local.size)
    }
  }

  stations = climate.station_count()
  different = SiteSet(Coding(climate.rules.terrain), stations, wanted)
  var spans = List.filled(stations, Span { start: 0, per_site: 0 })
  var shelves = List.filled(stations.ceil_div(stations_per_shelf), List<T>())
  parallel.each_index(shelves.size, shelf => {
    invariant every station in 0..min(shelf * stations_per_shelf, stations) {
      is_shelved(
        predict_station(climate, different, station, predict),
        spans[station],
        shelves[station / stations_per_shelf],
      )
    }

    shelves[shelf] = fill_shelf(
      climate,
      different,
      shelf * stations_per_shelf,
      edit spans.chunk_up_to(shelf, stations_per_shelf),
      predict,
    )
  })

  Forecast { sites: different, spans, shelves }
}

// Returns the items of the stations from `first` on, and sets their spans.
fn fill_shelf<T: Plain>(
  climate: Climate,
  different: SiteSet,
  first: Size,
  edit spans: [Span],
  predict: pure fn(Size, Filled, [Site]) -> List<T>,
) -> List<T> {
  proved require first + spans.size <= climate.station_count()
  claim every station in first..first + spans.size {
    is_shelved(
      predict_station(climate, different, station, predict),
      spans[station - first],
      result,
    )
  }

  var lists = List<List<T>>(), size = 0
  for at in 0..spans.size {
    invariant size == joined(lists).size
    invariant every station in first..first + at {
      is_shelved(
        predict_station(climate, different, station, predict),
        spans[station - first],
        joined(lists),
      )
    }

    var own =
      predict_station(climate, different, first + at, predict) else panic("the weather was checked")
    spans[at] = Span { start: u32(size), per_site: u32(own.per_site) }
    size += own.items.size
    lists.push(take own.items)
  }

  var shelf = List<T>()
  shelf.reserve_exact(size)
  for at, items in lists {
    invariant identical(shelf, joined(lists[..at]))

    shelf.extend(items)
  }

  shelf
}

pub fn Forecast.most_per_site(self) -> Size { @spans.map(span => span.per_site).max() else 0 }

// Returns the items for each of these sites, and starts to fetch them.
pub inline fn Forecast.find(self, codes: Codes) -> List<[T]> {
  from self
  claim result.size == codes.size()
  claim every row, items in result { @has(codes.at(row)) and identical(items, @at(codes.at(row))) }

  @sites.locate(codes, (station, rank) => @fetch(station, rank))
}

inline fn Forecast.fetch(self, station: Size, rank: Size) -> [T] {
  claim station < @spans.size
  claim every code: Size {
    if @sites.coding.station(code) == station and @sites.rank(code) == rank {
      identical(result, @at(code))
    }
  }

  (shelf, span) = (@shelves[station / stations_per_shelf][..], @spans[station])
  start = span.start + rank * span.per_site
  shelf.prefetch(start)
  shelf[start..start + span.per_site]
}

// Returns what keeps each station's weather from being filled in.
pub fn lacks(climate: Climate) -> List<Unfillable?> {
  parallel.filled_by(climate.station_count(), station => climate.lack(station))
}

// Fails for the first stand whose weather can't be filled in. A station that no stand uses doesn't
// need any.
pub fn check(by_station: [Unfillable?], stations: Names, coding: Coding, stands: [Codes])
    fails BadInput {
  parallel.each_index(stands.size, piece => {
    for row in 0..stands[piece].size() {
      station = coding.station(stands[piece].get(row))
      lack = by_station[station] else continue
      need = "station {stations.all[station]} needs month {lack.month}"
      fail BadInput { message: "{need}, to fill in its weather for {lack.date}" }
    }
  })
}
