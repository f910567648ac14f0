import random
import sim
import tasks
import ./folders { pick }
import ./samples { round_thresholds }

fn expect_each_site_once(stations: Size, given: [Site]) {
  coding = Coding(round_thresholds().terrain)
  codes = given.map(
    site => coding.code(u32(site.station), i16(site.air.units), u16(coding.number_of(site.sun)))
  )
  different = SiteSet(coding, stations, codes.chunks(50).map(piece => coding.pack(piece)))
  found =
    different.locate(coding.pack(codes), (station, rank) => different.at_station(station)[rank])
  expect found == given

  in_use = Set.of(given.map(site => site.station)).keys()
  expect in_use.sum(station => different.at_station(station).size) == Set.of(codes).size
}

test "a stand's rank leads to its own site, whether the sites are close or far apart" (seed: u64) {
  var rng = random.new(seed)
  reach = pick(edit rng, [0, 10, 40, max_air_shift])
  expect_each_site_once(4, List.filled_by(rng.below(200), _ => Site {
    station: rng.below(3),
    air: Tenths.units(rng.between(-reach, reach)),
    sun: if rng.chance(0.5) { 0 } else { 3 },
  }))
}

test "there can be more stations than fit in a code of 32 bits" {
  expect_each_site_once(600_000, [
    Site { station: 599_999, air: 190, sun: 3 },
    Site { station: 599_999 - (1 << 19), air: each(190, -190), sun: 3 },
  ])
}

test "a site that isn't in the set never gets another's rank" {
  coding = Coding(round_thresholds().terrain)
  highest = i16(each(4, max_air_shift))  // The first makes a bitmap, and the second a list.
  different = SiteSet(coding, 2, [
    coding.pack([coding.code(0, 0, 0), coding.code(0, highest, 0), coding.code(1, 0, 0)]),
  ])
  absent = coding.pack([coding.code(0, i16(each(1, 16)), 0)])
  sim.allow_panics(1)
  expect tasks.isolated(() => different.locate(absent, (_, rank) => rank)) fails tasks.StopReport(_)
}
