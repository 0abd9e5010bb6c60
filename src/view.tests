// A Session runs the view with no terminal.
import ./library { Library }

test "the screen shows the term and the keys" {
  var app = App.new(Library.standard(), 0), session = ui.Session.new((40, 10))
  frame = session.render((edit provider) => with ui.View = edit provider { show(edit app) })
  expect frame.text().contains("(λx.λy.x y x) (y z)") and frame.text().contains("quit")
}
