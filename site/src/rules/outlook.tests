test "a nest's forecast leads to a lamp, until the hoods are turned away from it" {
  var night = Night.first()
  expect Outlook.of(night).forecasts[0].all(track => track.lure == :garden)
  expect Outlook.of(night).percent_lit() == 98

  for source in night.hooded_lamps() { night.turn_hood(source, 90) }
  for x in 3400..4400 by 10 { night.pile(Spot { x, y: 2800 }) }
  outlook = Outlook.of(night)
  expect outlook.forecasts[0].size == 16
  expect outlook.forecasts[0].all(track => track.lure is none and track.to.y < track.from.y)
  expect 50 < outlook.percent_lit() < 90
}
