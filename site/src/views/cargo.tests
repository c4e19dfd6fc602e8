import test_tabs { css }
import ../rules/samples { imperial, lot, mixed }
import ../rules/shipment { Count }
import ../trainee { open_with }

test "every piece is drawn at its own size" with test_tabs {
  tab = open_with(mixed())
  expect tab.count(css(".piece")) == 3
  expect tab.count(css(`.side[width="60"][height="40"]`)) == 2
  expect tab.count(css(`.front[width="40"][height="30"]`)) == 1
}

test "no two pieces stand in the same place" (count: Count) {
  expect Set.of(stack(lot(count, (60, 40, 30), 1000))).size == count
}

test "a shipment in inches is drawn just as it would be in centimeters" with test_tabs {
  tab = open_with(imperial())
  expect tab.count(css(`.side[width="71"][height="36"]`)) == 3
  expect tab.count(css(`.front[width="51"][height="36"]`)) == 3

  metric = lot(3, (71, 51, 36), 18_144)
  expect stack(imperial()[0]) == stack(metric) and bounds(imperial()[0]) == bounds(metric)
}
