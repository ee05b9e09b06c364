// The forms in which earlier versions saved a tally, and how each is read as the next.
part of tally

pub Tally is store.Row {
  version = 3
  fn upgrade(take old: TallyV2) -> Tally {
    var layers = List<Layer>()
    for LayerV2 { era, is_whole, days } in old.layers {
      add_layer(edit layers, Layer { is_old: era == old_era, is_whole, days })
    }

    first = old.layers.first()?.era else old_era
    kept = old.days.latest(arrivals.kept_days)
    eras: List<Era> = kept.map(day => {
      era = old.layers.first_where(layer => layer.days.contains(day))?.era else first

      // Eras are only compared with positions, so any later one would mean the same as this.
      min(era, max_templates)
    })

    Tally { calls: old.calls, days: old.days, layers, arrivals: Arrivals.of(first, kept, eras) }
  }
}

// Each era had its own layers, and those were in order.
data TallyV2 { calls: Size, days: DaySet, layers: List<LayerV2> }

data LayerV2 { era: Era, is_whole: Bool, days: DaySet }

pub TallyV2 is store.Row {
  version = 2
  fn upgrade(take old: TallyV1) -> TallyV2 {
    layer = LayerV2 { era: old_era, is_whole: old.is_used_whole, days: old.days }
    TallyV2 { calls: old.calls, days: old.days, layers: [layer] }
  }
}

// `is_used_whole` is true if any of the calls named the field whole.
data TallyV1 { calls: Size, days: DaySet, is_used_whole: Bool }
pub TallyV1 is store.Row
