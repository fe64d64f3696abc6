import test_tabs { css }
import ../helpers {
  choose, dots, enter, number, open_sample, open_steep_hall, open_steep_hall_with_two_lamps,
  verdict,
}

with test_tabs

// A lamp of 5,000 lm and 30° peaks at 16,363 cd. From 5 m, at a slant of 4 in 5, that's 523.6 lux.
test "the curve and the axes show one lamp's light" {
  tab = open_steep_hall()
  enter(tab, "Stage width", "2")
  expect tab.texts(css("#graph .lux")) == ["0", "100", "200", "300", "400", "500", "600"]
  expect tab.texts(css("#graph .meters")) == ["0 m", "0.5 m", "1 m", "1.5 m", "2 m"]
  expect tab.is_visible("At 1.00 m a face gets 523 lux: well lit.")

  // The first spot is 11.25° off the axis, which leaves 0.677 of the light, and cos³ is 0.943.
  expect tab.is_visible("334 lux to 523 lux")
  expect tab.is_visible("Every face on the actors’ line gets at least 334 lux.")
  curve = dots(tab, "#graph .total")
  expect curve[0].1.is_near(220.0 - 194.0 * 334.4 / 600.0, 0.3)
  expect curve[100].0.is_near(301.2, 0.1)
    and curve[100].1.is_near(220.0 - 194.0 * 523.6 / 600.0, 0.3)
  expect tab.attribute(css("#graph .needed"), "d") == "M55 171.5H545"
}

test "each dark stretch is listed and striped" {
  tab = open_steep_hall_with_two_lamps()
  expect tab.texts(css(".gaps li"))
    == ["0.00–0.66 m, no beam", "3.34–4.66 m, no beam", "7.34–8.00 m, no beam"]
  expect number(tab, "#graph rect.gap:nth-of-type(2)", "x").is_near(55.0 + 490.0 * 3.34 / 8.0, 0.01)
  expect number(tab, "#graph rect.gap:nth-of-type(2)", "width").is_near(490.0 * 1.32 / 8.0, 0.01)
  expect tab.is_visible("At 4.00 m a face is outside every beam.")

  // The curve drops to nothing in the gap, though spill from both lamps reaches it.
  expect dots(tab, "#graph .total")[250].1 == 220.0 and dots(tab, "#graph .spill")[250].1 < 180.0
  enter(tab, "Lamps owned", "3")
  expect tab.count(css("#graph .gap, .gaps li")) == 0
  enter(tab, "Brightness", "1000")
  expect tab.texts(css(".gaps li")) == ["0.00–8.00 m, too dim"]
}

test "a dark stretch that's only partly in a beam gives both causes" {
  tab = open_sample("Yeoville school", typed: [("Lamps owned", "1"), ("Brightness", "2500")])
  expect verdict(tab)[0] == "6.50 m of the stage stays dark"
  expect tab.texts(css(".gaps li"))
    == ["0.00–3.25 m, no beam or too dim", "5.75–9.00 m, no beam or too dim"]
}

test "the actor follows a drag, and stays put once it's over" {
  tab = open_steep_hall()
  tab.point_at(css("#graph svg"), 177.5, 100.0)
  tab.pointer_down()
  expect tab.value("Where the actor stands") == "200"
  tab.point_at(css("#graph svg"), 590.0, 100.0)
  expect tab.value("Where the actor stands") == "799"
  tab.pointer_up()
  tab.point_at(css("#graph svg"), 300.0, 100.0)
  expect tab.value("Where the actor stands") == "799"
}

test "the actor steps in when the stage gets narrower" {
  tab = open_steep_hall()
  tab.type("Where the actor stands", "790")
  enter(tab, "Stage width", "2")
  expect tab.is_visible("At 1.99 m a face gets 334 lux: well lit.")
}

test "the actor goes back to the middle whenever another hall is opened" {
  tab = open_sample("Yeoville school")
  tab.type("Where the actor stands", "20")
  choose(tab, "Orlando community center")
  expect tab.is_visible("At 6.00 m a face gets 903 lux: well lit.")
  tab.type("Where the actor stands", "20")
  expect tab.is_visible("At 0.20 m a face gets 105 lux: too dim.")
  choose(tab, "Yeoville school")
  expect tab.is_visible("At 4.50 m a face gets 671 lux: well lit.")
}
