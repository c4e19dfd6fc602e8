import test_tabs { BrowserTab, css }
import ../rules/samples { bulky, near_break }
import ../trainee { open_with, send }

with test_tabs

const slider = "What if the chargeable weight were different?"

fn number_in(tab: BrowserTab, target: Str, name: Str) -> F64 {
  tab.attribute(target, name)?.to_float() else panic("there's no such number")
}

// Where a mark is, as "x,y".
fn spot(tab: BrowserTab, mark: Str) -> Text {
  transform = tab.attribute(css(mark), "transform") else panic("it isn't drawn")
  transform.replace("translate(", "").replace(")", "")
}

fn is_on(tab: BrowserTab, line: Str, mark: Str) -> Bool {
  (tab.attribute(css(line), "points") else "").split(' ').list().has(spot(tab, mark))
}

test "the right quote is on the price line, and a missed break is on the dashed one" {
  tab = open_with(near_break())
  send(tab, "88.5", "556.04")
  expect is_on(tab, ".price", ".chart .right") and not is_on(tab, ".chart .plain", ".chart .right")
  expect is_on(tab, ".chart .plain", ".miss") and not is_on(tab, ".price", ".miss")
  expect tab.texts(css(".zone-name")) == ["+45 rate", "As 100 kg", "+100 rate"]
  expect tab.texts(css(".pin text")) == ["Scale 88.2 kg", "Bulk 80.0 kg"]
  expect tab.texts(css(".greater text")) == ["Scale 88.2 kg"]
}

test "the marks agree with the axes" {
  tab = open_with(near_break())
  send(tab, "80", "500")
  x = number_in(tab, css(".weight-tick", text: "80 kg"), "x")
  y = number_in(tab, css(".price-tick", text: "$500"), "y") - 4.0
  expect spot(tab, ".miss") == "{x.to_fixed(1)},{y.to_fixed(1)}"
  expect number_in(tab, css(".pin:not(.greater) line"), "x1") == x
}

test "the shading covers just the weights at which the break is claimed" {
  tab = open_with(near_break())
  tab.click("Give up and show me")
  from = number_in(tab, css(".zone"), "x")
  to = from + number_in(tab, css(".zone"), "width")
  for (increments, edge) in [("166", from), ("199", to)] {
    tab.type(slider, increments)
    expect spot(tab, ".probe").starts_with("{edge.to_fixed(1)},")
  }
}

test "a right answer, or one that's off the chart, has no cross" {
  (weight, price) = each(("61.5", "386.40"), ("6150", "386.40"))
  tab = open_with(bulky())
  send(tab, weight, price)
  expect tab.count(css(".miss, .key-miss")) == 0 and tab.count(css(".chart .right")) == 1
}

test "the slider prices the weights on either side of the point where a break takes over" {
  tab = open_with(near_break())
  tab.click("Give up and show me")
  expect tab.texts(css(".reading")) == ["88.5 kg costs $520.65, since it's cheaper as 100 kg."]
  tab.type(slider, "165")
  expect tab.texts(css(".reading")) == ["82.5 kg costs $518.35, at the +45 rate."]
  expect is_on(tab, ".price", ".probe") and spot(tab, ".probe") != spot(tab, ".chart .right")
  tab.type(slider, "166")
  expect tab.texts(css(".reading")) == ["83.0 kg costs $520.65, since it's cheaper as 100 kg."]
}
