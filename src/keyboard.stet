// Reads the keys, and turns them into the game's actions.
part proofs/keys

import bytes { encode_to, try_decode }
import extra/term_ui as ui
import extra/tui { Key }
import ./app { Action, App }
import ./division { Division }

table action_for(key: Key) -> Action? {
  :left or :char('h')         => :slide(:left)
  :right or :char('l')        => :slide(:right)
  :up or :char('k')           => :select(:left)
  :down or :char('j') or :tab => :select(:right)
  :enter or :char(' ')        => :serve
  :char('[')                  => :look(:left)
  :char(']')                  => :look(:right)
  :char('w')                  => :toggle_worksheet
  :char('u')                  => :undo
  :char('n')                  => :next_party
  :char('g')                  => :ask_to_give_up
  :char('q')                  => :quit
  :char('y')                  => :confirm
  :char('?')                  => :help
  :char('1')                  => :hand(0)
  :char('2')                  => :hand(1)
  :char('3')                  => :hand(2)
  :char('4')                  => :hand(3)
  :char('5')                  => :hand(4)
  else                        => none
}

pub fn handle_keys(edit game: App) {
  drop_bracket_after_escape(is_notice_shown: game.notice is not none)
  ui.intercept_keys(event => {
    match event {
      // term_ui interrupts, redraws and suspends at these.
      :key(:char('c' | 'l' | 'z'), :ctrl) => return false
      :key(key, :plain) => game.act(action_for(key))
      :key(_, _) if game.notice is not none => game.act(none)
      else => return false
    }

    true
  })

  if game.has_quit { ui.quit() }
}

// For a window that the game doesn't fit. The party waits, and there's no room for q to ask first.
pub fn handle_only_quit() {
  drop_bracket_after_escape(is_notice_shown: false)
  if ui.is_pressed(:char('q')) { ui.quit() }
}

// On a slow link, an arrow can arrive as Esc, [ and a letter. So a [ does nothing after a stray
// Esc, which is one that closed no notice. This has to come before the other handlers, to see every
// key.
fn drop_bracket_after_escape(is_notice_shown: Bool) {
  ui.with_state("keys", "escape", false, try_decode<Bool>, encode_to<Bool>, (edit was_stray) => {
    ui.intercept_keys(event => {
      :key(key, _) = event else return false
      is_dropped = was_stray and key == :char('[')
      was_stray = key == :escape and not is_notice_shown
      is_dropped
    })
  })
}
