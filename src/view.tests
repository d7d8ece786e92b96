import ./load

test "the papers are listed with their circulation" {
  var app = App.new(load.parse("paper,county,weekday,sunday\nStar,Lake,1200,3400"))
  var session = ui.Session.new((80, 24))
  frame = session.render((edit provider) => with ui.View = edit provider { show(edit app) })
  expect ui.highlighted_text(frame).words().list() == ["Star", "1,200", "3,400"]
}
