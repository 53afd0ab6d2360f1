// Draws the view with no terminal, and reads back what it shows.
import extra/term_ui as ui
import extra/tui { Frame, Style }
import ./app { App }
import ./samples { receive }
import ./styles
import ./view

pub type Screen { pub app: App, pub session: ui.Session }

pub fn Screen.new(lines: Str, size: (Int, Int) = (80, 24)) -> Screen {
  var screen = Screen { app: App.new(10, 50), session: ui.Session.new(size) }
  receive(edit screen.app, lines)
  screen
}

pub fn Screen.frame(edit self) -> Frame {
  @session.render((edit provider) => with ui.View = edit provider { view.show(edit @app) })
}

pub fn Screen.press(edit self, keys: Str) -> Text {
  @session.send_keys(keys)
  @frame().text()
}

// The highlighted text, which in the bus view is what the list says of the selected vehicle.
pub fn Screen.selected_row(edit self) -> Text {
  ui.highlighted_text(@frame()).words().list().join(" ")
}

// All that's drawn in this style's color, row by row.
pub fn Screen.in_color_of(edit self, style: Style) -> List<Text> {
  texts = @frame().runs().flat_map(row => {
    row.filter(run => run.style.color == style.color).map(run => copy run.text.trim())
  })

  texts.filter(text => not text.is_empty())
}

// This leaves out the chart's marks.
pub fn Screen.warnings(edit self) -> List<Text> {
  @in_color_of(styles.warning).filter(text => text != "!")
}

pub type NameSize = Int where 0 <= it <= 80
