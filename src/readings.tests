import random
import ./samples { round_thresholds, source }

// From 64 stations on, several share a region.
test "each of many stations has its own readings, and its own first gap" (seed: u64) {
  var rng = random.new(seed)
  rules = round_thresholds()
  means = List.filled_by(rng.between(60, 300), _ => {
    List.filled_by(rng.below(5), _ => rng.between(-50, 50))
  })

  var stations = Names("station"), lines = List<Text>()
  for station, own in means {
    stations.add("s{station}")
    for day, mean in own {
      lines.push("s{station},{rules.season.date_of(day)},{mean},{mean + 1}\n")
    }
  }

  rng.shuffle(edit lines)
  records = read(source("station,date,mean,max\n{lines.join("")}"), stations, rules)
  for station, own in means {
    record = records.of(station)
    expect record.measured_days == own.size
    for day, mean in own {
      at = rules.longest_gap_days + day
      expect record.means[at] == 10 * mean and record.highs[at] == 10 * (mean + 1)
    }
  }
}

test "each of many stations has its own estimates" (seed: u64) {
  var rng = random.new(seed)
  rules = round_thresholds()
  flags = List.filled_by(rng.between(60, 300), _ => {
    List.filled_by(rng.below(5), _ => rng.chance(0.3))
  })

  var stations = Names("station"), text = "station,date,mean,max,estimated\n"
  for station, own in flags {
    stations.add("s{station}")
    for day, flag in own {
      text.add("s{station},{rules.season.date_of(day)},,9,{flag}\n")
    }
  }

  records = read(source(text), stations, rules)
  for station, own in flags {
    expect records.of(station).estimates.last_items(own.size) == own
  }
}
