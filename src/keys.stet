// Short ways to ask about plain keys.
import extra/term_ui as ui

pub fn is_typed(char: Char) -> Bool { ui.is_pressed(:char(char)) }

pub fn is_digit_typed(digit: Int) -> Bool {
  require 0 <= digit <= 9

  is_typed(Char('0' + u8(digit)))
}
