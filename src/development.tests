import ./plain
import ./samples { World, random_world, round_thresholds }

fn expect_plain_dates(world: World) {
  calendars = predict(world.rules, world.weather, world.sites)
  expect calendars.size == world.sites.size
  for index, site in world.sites {
    found = calendars[index]
    diary = plain.follow(world.rules, world.weather[site.station], site)
    expect found.rest == diary.rest
    expect found.steps.map(day => (Int(day), found.brood_on(day + 1).1)) == diary.entries
  }
}

test "every date matches the plain version" (seed: u64) { expect_plain_dates(random_world(seed)) }

test "a flight needs a warm day, no winter rest, and a whole brood's warmth" (seed: u64) {
  World { rules, weather, sites } = random_world(seed)
  needs = rules.growth.degree_days
  for index, found in predict(rules, weather, sites) {
    site = sites[index]
    days = weather[site.station]
    var from = 0, needed: Tenths = rules.flight.spring_degree_days
    for flight in found.flights() {
      expect days[flight].max + site.air >= rules.flight.temperature
      expect flight < found.rest
      expect needed <= days[from..flight].sum(day => {
        max(day.mean + site.air + site.sun - rules.growth.base, 0)
      })

      (from, needed) = (flight + 1, needs.egg + needs.larva + needs.pupa + needs.young_adult)
    }
  }
}

test "a sunny slope gets an extra flight" {
  weather = List.filled(30, Temperatures { mean: 17, max: 22 })
  shady = Site { station: 0, air: 0, sun: 0 }
  calendars = predict(round_thresholds(), [weather], [shady, Site { ..shady, sun: 3 }])
  expect calendars[0].flights() == [3, 14]
  expect calendars[1].flights() == [2, 10, 18]
}

test "the extremes of every range match the plain version" {
  var rules = round_thresholds()
  rules.season.last_day = samples.date("2027-06-01")
  rules.winter_rest.latest = rules.season.last_day
  rules.winter_rest.cold_days = 366
  rules.growth.base = -90
  rules.growth.ceiling = 60
  rules.flight.spring_degree_days = each(0.1, 3000)
  rules.growth.degree_days = thresholds.StageNeeds {
    egg: 0.1,
    larva: 0.1,
    pupa: 0.1,
    young_adult: each(0.1, 2999.7),
  }

  var sites = List<Site>()
  for station in 0..2 {
    sites.push(Site { station, air: -190, sun: -20 })
    sites.push(Site { station, air: 190, sun: 20 })
  }

  coldest = List.filled(366, Temperatures { mean: -90, max: -90 })
  hottest = List.filled(366, Temperatures { mean: 60, max: 60 })
  expect_plain_dates(World { rules, weather: [coldest, hottest], sites })
}
