import ./plain { Diary }
import ./samples { World, days_before, in_lanes, random_world, round_thresholds }
import ./units { Temperatures }

// Steps the lanes a day at a time, to see every change of stage.
fn diaries(limits: Limits, days: Filled, sites: [Site]) -> List<Diary> {
  sites.chunks(lanes).list().flat_map(group => {
    var state = Lanes(limits, days, group)
    var all = List.filled_by(group.size, k => Diary { entries: [], rest: Int(state.rest[k]) })
    for day in 0..days.means.size {
      before = state.stage
      state.advance(limits, days, day, day + 1)
      for k in 0..group.size {
        if state.stage[k] != before[k] { all[k].entries.push((day, Stage.all[state.stage[k]])) }
      }
    }

    all
  })
}

fn flight_days(found: FlightTable, rank: Size) -> List<Int> {
  days_before(found.of_site(rank), no_day)
}

fn plain_ready_day(diary: Diary, brood: Int) -> Day? {
  rest = diary.rest else panic("rest begins within the season")
  matured = diary.entries.filter(entry => entry.1 is :ready and entry.0 < rest)
  matured.get(brood).map(entry => Day(entry.0))
}

fn plain_morning(diary: Diary, today: Int) -> Morning {
  rest = diary.rest else panic("rest begins within the season")
  past = diary.entries.filter(entry => entry.0 < today)
  brood = past.count(entry => entry.1 is :egg)
  Morning {
    brood,
    stage: past.last()?.1 else :young_adult,
    ready: plain_ready_day(diary, brood),
    rest,
  }
}

fn expect_plain_dates(world: World) {
  (limits, size) = (Limits(world.rules), world.rules.season.size())
  for station, given in world.weather {
    (days, sites) = (in_lanes(given), world.sites.filter(site => site.station == station))
    expected = sites.map(site => plain.follow(world.rules, given, site))
    expect diaries(limits, days, sites) == expected

    found = flights(limits, days, sites)
    for rank, diary in expected {
      expect diary.rest == Int(found.of_site(rank).rest)
      expect flight_days(found, rank)
        == diary.entries.filter(entry => entry.1 is :egg).map(entry => entry.0)
    }

    for today in [-3, 0, size / 3, limits.latest_rest, size - 1] {
      expect mornings(limits, days, sites, today)
        == expected.map(diary => plain_morning(diary, today))
    }

    // Neighboring lanes ask for different broods, some of which never begin.
    for step in [0, 1, 11] {
      broods = List.filled_by(sites.size, rank => i16(rank % 7 * step))
      expect ready_days(limits, days, sites, broods)
        == List.filled_by(sites.size, rank => plain_ready_day(expected[rank], broods[rank]))
    }
  }
}

test "every date matches the plain version" (seed: u64) { expect_plain_dates(random_world(seed)) }

test "a flight needs a warm day, no winter rest, and a whole brood's warmth" (seed: u64) {
  World { rules, weather, sites } = random_world(seed)
  needs = rules.growth.degree_days
  tables = weather.map(days => flights(Limits(rules), in_lanes(days), sites))
  for index, site in sites {
    (days, found) = (weather[site.station], tables[site.station])
    var from = 0, needed: Tenths = rules.flight.spring_degree_days
    for flight in flight_days(found, index) {
      expect days[flight].max + site.air >= rules.flight.temperature
      expect flight < found.of_site(index).rest
      expect needed <= days[from..flight].sum(day => {
        max(day.mean + site.air + site.sun - rules.growth.base, 0)
      })

      (from, needed) = (flight + 1, needs.egg + needs.larva + needs.pupa + needs.young_adult)
    }
  }
}

test "a sunny slope gets an extra flight" {
  weather = List.filled(30, Temperatures { mean: 17, max: 22 })
  shady = Site { station: 0, air: 0, sun: 0 }
  found = flights(Limits(round_thresholds()), in_lanes(weather), [shady, Site { ..shady, sun: 3 }])
  expect flight_days(found, 0) == [3, 14]
  expect flight_days(found, 1) == [2, 10, 18]
}

test "the extremes of every range match the plain version" {
  var rules = round_thresholds()
  rules.season.last_day = samples.date("2027-06-01")
  rules.winter_rest.latest = rules.season.last_day
  rules.winter_rest.cold_days = 366
  rules.growth.base = -90
  rules.growth.ceiling = 60
  rules.flight.spring_degree_days = each(0.1, 3000)
  rules.growth.degree_days = thresholds.StageNeeds {
    egg: 0.1,
    larva: 0.1,
    pupa: 0.1,
    young_adult: each(0.1, 2999.7),
  }

  var sites = List<Site>()
  for station in 0..2 {
    sites.push(Site { station, air: -190, sun: -20 })
    sites.push(Site { station, air: 190, sun: 20 })
  }

  coldest = List.filled(366, Temperatures { mean: -90, max: -90 })
  hottest = List.filled(366, Temperatures { mean: 60, max: 60 })
  expect_plain_dates(World { rules, weather: [coldest, hottest], sites })
}
