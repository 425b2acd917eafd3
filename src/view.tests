import time { YearMonth }

test "the screen shows the first month and the keys" {
  var state = App { start: YearMonth { year: 2027, month: 1 } }, session = ui.Session.new((40, 10))
  frame = session.render((edit provider) => with ui.View = edit provider { show(edit state) })
  expect frame.text().contains("Jan 2027") and frame.text().contains("quit")
}
