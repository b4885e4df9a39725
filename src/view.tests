test "the screen starts with an empty table" {
  var session = ui.Session.new((80, 24))
  frame = session.render((edit provider) => with ui.View = edit provider { show() })
  expect frame.text().contains("No documents yet.")
}
