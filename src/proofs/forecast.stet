part of forecast

spec fn joined<T: Exact>(lists: [List<T>]) -> List<T> { lists.flat_map(items => items) }

spec fn is_shelved<T>(predicted: Predicted<T>?, span: Span, shelf: [T]) -> Bool {
  predicted is some(own)
    and span.per_site == own.per_site
    and span.start + own.items.size <= shelf.size
    and identical(shelf[span.start..span.start + own.items.size], own.items)
}

proof fn site_is_on_its_shelf<T>(found: Forecast<T>, code: Size, all: Predicted<T>, sites: Int) {
  spec (station, rank) = (found.sites.coding.station(code), found.sites.rank(code))

  require station < found.spans.size, station / stations_per_shelf < found.shelves.size
  require is_shelved(all, found.spans[station], found.shelves[station / stations_per_shelf])
  require 0 <= rank < sites, all.per_site == all.items.size / sites

  claim identical(found.at(code), own_part(all.items, rank, all.per_site))
}
