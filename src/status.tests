import ./sample { at, pier, pour_truck }

test "a zone shows when it's ready for its next layer, and when that's due" {
  var pour = pier()
  pour_truck(edit pour, 10, 5000)
  expect show(pour, pour.now).zones[0] == ZoneView {
    zone: "north",
    state: :waiting_for_layer,
    layers_full: 1,
    liters_to_fill: 5000,
    ready_at: at(40),
    due: at(130),
  }
}

test "a patch that the permitted rise won't let be covered is warned of" {
  var pour = pier()
  pour_truck(edit pour, 0, 1000)
  pour_truck(edit pour, 91, 4000)
  expect show(pour, pour.now).warnings
    .has(:blocked_by_rise(PatchView { zone: "north", layer: 1, due: at(120) }))
}
