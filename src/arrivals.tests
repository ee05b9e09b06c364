import ./tally { Tally }

type Start = Int where 0 <= it <= 1000
type DayCount = Int where 1 <= it <= 900
type Stride = Int where -3 <= it <= 3

// Calls on some days in turn. A template is added before the first, and perhaps before each.
data Spell { start: Start, days: DayCount, stride: Stride, adds_daily: Bool }

test "the days that had arrived by each era agree with a list of the calls" (spells: [Spell; 4]) {
  set_time_limit(5m)
  var tally = Tally.of_call(20_000, 1, true), era = 1
  var first_eras = Map.of_pairs([(20_000, era)])
  for Spell { start, days, stride, adds_daily } in spells {
    for step in 0..days {
      if step == 0 or adds_daily { era += 1 }
      day = 20_000 + start + stride * step
      earlier = copy tally
      tally.add_call(day, era, true)
      expect tally.arrivals.keeps(tally.days, earlier.arrivals, earlier.days)
      _ = first_eras.get_or_insert(day, era)
    }
  }

  kept = tally.days.latest(kept_days)
  var cutoffs = List<Size>()
  for cutoff in 1..=era by 1 + era / 20 { cutoffs.push(cutoff) }
  for arrivals in [tally.arrivals, tally.arrivals.trimmed_to(cutoffs)] {
    for cutoff in cutoffs {
      expect arrivals.days_by(tally.days, cutoff).list().filter(day => day >= kept[0])
        == kept.filter(day => first_eras[day] <= cutoff)
    }
  }

  expect tally.arrivals.trimmed_to([]).changes.is_empty()
}
