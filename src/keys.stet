// What each key does on each screen, and the line that tells the player.
import extra/term_ui as ui
import ./app { App, Screen }

const scroll_rows = 4

type Key = space | left | right | up | down | coach | rematch | new_heap | list | enter

fn Key.is_pressed(self) -> Bool {
  match self {
    :space => ui.is_pressed(:char(' '))
    :left => ui.is_pressed(:left) or is_typed('a')
    :right => ui.is_pressed(:right) or is_typed('d')
    :up => ui.is_pressed(:up) or is_typed('w')
    :down => ui.is_pressed(:down) or is_typed('s')
    :coach => is_typed('c')
    :rematch => is_typed('r')
    :new_heap => is_typed('n')
    :list => is_typed('b')
    :enter => ui.is_pressed(:enter)
  }
}

// Caps Lock shouldn't cost anyone a race.
fn is_typed(letter: Char) -> Bool {
  ui.is_pressed(:char(letter)) or ui.is_pressed(:char(letter.upper_ascii()))
}

// A key does nothing on a screen that doesn't list it.
fn press(edit app: App, key: Key, picture_rows: Size) {
  match app.screen {
    :title => match key {
      :space => app.start_race()
      :left => app.choose_class(is_harder: false)
      :right => app.choose_class(is_harder: true)
      :up => app.look(-scroll_rows, picture_rows)
      :down => app.look(scroll_rows, picture_rows)
      :list => app.open_list()
      else => {}
    }
    :racing => match key {
      :space => app.pause()
      :left => app.steer(:left)
      :right => app.steer(:right)
      :down => app.steer(:straighten)
      :coach if not app.race.player().run.is_finished() => app.toggle_coach()
      else => {}
    }
    :paused => if key is :space { app.carry_on() }
    // A down key that's still held at the finish mustn't hide the results, here or below.
    :heat_results => match key {
      :space => app.start_next_heat()
      :up => app.look(-scroll_rows, picture_rows)
      else => {}
    }
    :final_results => match key {
      :up => app.look(-scroll_rows, picture_rows)
      :rematch => app.play_again(is_new_heap: false)
      :new_heap => app.play_again(is_new_heap: true)
      :list => app.open_list()
      else => {}
    }
    :looking(_) => match key {
      :space => app.stop_looking()
      :up => app.look(-scroll_rows, picture_rows)
      :down => app.look(scroll_rows, picture_rows)
      :rematch if app.race.is_over() => app.play_again(is_new_heap: false)
      :new_heap if app.race.is_over() => app.play_again(is_new_heap: true)
      else => {}
    }
    :list => match key {
      :up => app.choose_record(is_down: false)
      :down => app.choose_record(is_down: true)
      :enter => app.open_chosen()
      :list => app.close_list()
      else => {}
    }
  }
}

pub table help(screen: Screen) -> Str {
  :title         => "Space start   ← → class   b records   ↑ ↓ look over the slope   q quit"
  :racing        => "← → turn   ↓ point straight down   c coach   Space pause   q quit"
  :paused        => "PAUSED   Space carry on   q quit"
  :heat_results  => "Space next heat   ↑ ↓ look over the slope   q quit"
  :final_results => "r rematch   n new heap   b records   ↑ ↓ look over the slope   q quit"
  :looking(_)    => "↑ ↓ look over the slope   Space back   q quit"
  :list          => "↑ ↓ choose   Enter race it   b back   q quit"
}

// Handles the keys of the screen that's up.
pub fn handle(edit app: App, picture_rows: Size) {
  for key in Key.all {
    if key.is_pressed() { press(edit app, key, picture_rows) }
  }
}

// Handles q and Ctrl-Z, which work on every screen, even if the terminal is too small to show it.
pub fn handle_leaving(edit app: App) {
  if is_typed('q') { ui.quit() }

  // The key is passed on to the event loop, which suspends the program.
  ui.intercept_keys(event => {
    if event is :key(:char('z'), :ctrl) { app.pause() }
    false
  })
}
