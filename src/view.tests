// A Session runs the view with no terminal.
import ./samples { parse_term }

test "the screen shows the term and the keys" {
  var app = App.new(parse_term(`(\x. x) y`)), session = ui.Session.new((40, 10))
  frame = session.render((edit provider) => with ui.View = edit provider { show(edit app) })
  expect frame.text().contains("(λx.x) y") and frame.text().contains("quit")
}
