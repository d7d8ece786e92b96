import ./samples

test "the papers are listed with their circulation" {
  var app = App.new(samples.syndicate())
  var session = ui.Session.new((80, 24))
  frame = session.render((edit provider) => with ui.View = edit provider { show(edit app) })
  expect ui.highlighted_text(frame).words().list()
    == ["Alder", "Falls", "Courier", "24,500", "29,300"]
}
