// What a new set may be named, and what pages call a set whose name can't be seen.
import error
import ./state { Name }

// A stored Name may break this rule, since earlier releases didn't have it.
pub type PostedName = Name
  where is_visible(it) and not it.char_list().any(is_control),
    "can't be only white space, or have a control character such as a tab"

// Fails with 400 unless a new set may have this name.
pub fn from_form(typed: Str) -> PostedName {
  PostedName.of(typed) else fail error.bad_request(
    "A name has 1 to 200 characters, and can't be only white space or have a control character."
  )
}

pub fn shown(name: Str) -> Str {
  if is_visible(name) { name } else { "(no name)" }
}

// `is_blank` counts U+200B to U+200D, U+2060 and U+FEFF as white space, which `is_space` doesn't.
fn is_visible(name: Str) -> Bool {
  name.char_list().any(c => not is_control(c) and not "{c}".is_blank())
}

fn is_control(c: Char) -> Bool { c is '\u{0}'..='\u{1f}' | '\u{7f}'..='\u{9f}' }
