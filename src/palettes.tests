// What can be seen on terminals with few colors or many.
import colors { ColorSupport }
import extra/tui { Style, Color }
import ./app { App }
import ./book_file { shelved }
import ./helpers/game { Game, HeatTicks, against_99, down, on_heap_3, shelve_records, up }
import ./helpers/terminal { FakeScreen, drawn, type_into }
import ./picture
import ./race { Racer, skied }
import ./view

with view

const palettes = [ColorSupport.ansi16, :ansi256, :true_color]

// The text that a terminal with those colors would show, with its styles.
fn styled_text(app: App, palette: ColorSupport) -> List<tui.Run> {
  // The whole hill fits in this many rows.
  var game = Game.new((80, 156), app), terminal = tui.Pane.new(80, 156, 0)
  var display = tui.Display.new(tui.Modes { palette })
  _ = terminal.push(display.draw(game.frame(palette)).bytes)

  terminal.frame(0).runs().flat_map(line => line.filter(part => not part.text.is_blank()))
}

// Many terminals show bold text in the bright form of these colors, which is numbered 8 higher.
const basic_colors: List<Color> = [:black, :red, :green, :yellow, :blue, :magenta, :cyan, :white]

// The style on a terminal that shows each bright background as the plain one.
fn with_8_backgrounds(style: Style) -> Style {
  match style.background {
    :numbered(bright) if 8 <= bright < 16 => Style { ..style, background: basic_colors[bright - 8] }
    else => style
  }
}

fn is_invisible(style: Style) -> Bool {
  bright = basic_colors.find(style.color).map(number => Color.numbered(u8(number + 8)))
  style.background is not :usual
    and (style.color == style.background or style.bold and bright == style.background)
}

// The text that a terminal with those colors may show in the color of its background.
fn invisible_text(app: App, palette: ColorSupport) -> List<Text> {
  runs = styled_text(app, palette)
  expect runs.any(part => part.text.contains("@") and part.style.background is not :usual)
  runs
    .filter(part => is_invisible(part.style) or is_invisible(with_8_backgrounds(part.style)))
    .map(part => part.text)
}

test "the blue gates can be seen on blue sugar in 16 colors" {
  expect invisible_text(App.new(3), :ansi16) == []
}

test "nothing is drawn in the color that's behind it" (heap: u32, ticks: HeatTicks) {
  set_time_limit(120s)
  var app = App.new(heap)
  app.start_race()
  for _ in 0..ticks { app.tick() }
  for palette in palettes { expect invisible_text(app, palette) == [] }
}

test "the final results, the split and the list can be read in any colors" {
  _ = book_file.save(shelved(), skied(:no_steering))
  var game = on_heap_3()
  _ = game.ski(each(:left_dodge, :right_dodge))
  for keys in ["", "b", "\r"] {
    _ = game.press(keys)
    for palette in palettes { expect invisible_text(game.app, palette) == [] }
  }
}

test "with only 8 background colors, nothing is hidden from the title card to a heat's results" {
  run_as_written()
  set_time_limit(120s)
  var game = against_99(), has_seen_heap = false
  loop {
    Stdout.out.clear()
    type_into(edit game.app, [], FakeScreen { colors: :ansi16 })
    for part in drawn().runs().flat_map(line => line) {
      style = with_8_backgrounds(part.style)
      expect part.text.is_blank() or not is_invisible(style)
      if part.text.contains("∴") and style.background is :blue { has_seen_heap = true }
    }

    if game.app.screen is :heat_results { break }
    if game.app.screen is :title { _ = game.press(" c") }
    for _ in 0..5 { game.app.tick() }
  }

  expect has_seen_heap
}

test "each skier has a solid badge, in a color that's clearly their own even in 16 colors" {
  (skier, racer, basic) = each(
    ("|@|", Racer.you, Color.numbered(9)),
    ("|P|", Racer.pip, Color.cyan),
    ("|C|", Racer.clove, Color.magenta),
    ("|M|", Racer.mote, Color.yellow),
  )
  app = App.new(3)
  for (palette, color) in [
    (ColorSupport.ansi16, basic),
    (ColorSupport.true_color, picture.color_of(racer)),
  ] {
    expect styled_text(app, palette)
      .any(part => part.text == skier and part.style.background == color)
  }
}

// The text in the list's rows that's on another background than its heading.
fn highlighted_rows(app: App, palette: ColorSupport) -> List<Text> {
  parts = styled_text(app, palette)
  heading = parts.first_where(part => part.text.contains("Place")) else panic("the list isn't up")
  parts
    .filter(
      part => part.text.contains("Ladle") and part.style.background != heading.style.background
    )
    .map(part => part.text)
}

test "the whole of the chosen row is highlighted, and no other, in any colors" {
  set_time_limit(120s)
  shelve_records([3, 2, 1])
  var game = on_heap_3()
  for (keys, heap) in [("b", 1), (down, 2), (down, 3)] {
    _ = game.press(keys)
    for palette in palettes {
      expect highlighted_rows(game.app, palette)
        == [" >          {heap}  Ladle        60.00    1st "]
    }
  }
}
