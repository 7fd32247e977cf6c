// People's names, as they're saved and as screens show them. Text has characters that change the
// direction of what's around them (Unicode's UAX #9), and a name can have any of those.

// A name as it was typed. A form shows the message that follows the `where`.
pub type UserName = Text
  where not it.is_blank() and it.char_count() <= 30, "Enter a name of up to 30 characters."

// What's between these two takes its own direction, and leaves the rest of the line alone.
const isolate_start = "\u{2068}"
const isolate_end = "\u{2069}"

// A name that can go anywhere in a line, without changing how the rest of it reads.
pub type ShownName = Text where keeps_to_itself(it)

// Most names come back just as they are.
pub fn shown(saved: Str) -> ShownName {
  var name = ""
  for c in saved.chars {
    if ends_paragraph(c) { name.push(' ') } else if not sets_direction(c) { name.push_char(c) }
  }

  if name.chars.any(is_right_to_left) { "{isolate_start}{name}{isolate_end}" } else { name }
}

fn keeps_to_itself(name: Str) -> Bool {
  if name.strip_prefix(isolate_start)?.strip_suffix(isolate_end) is some(isolated) {
    return not isolated.chars.any(c => sets_direction(c) or ends_paragraph(c))
  }

  not name.chars.any(c => sets_direction(c) or ends_paragraph(c) or is_right_to_left(c))
}

// These begin or end an embedding, an override or an isolate, so they could break out of ours.
fn sets_direction(c: Char) -> Bool { c is '\u{202A}'..='\u{202E}' | '\u{2066}'..='\u{2069}' }

// An isolate ends with its paragraph.
fn ends_paragraph(c: Char) -> Bool {
  c is '\n' | '\r' | '\u{1C}'..='\u{1E}' | '\u{85}' | '\u{2029}'
}

// The right-to-left mark, and the blocks that Unicode sets aside for scripts such as Hebrew and
// Arabic, including any that it has yet to add.
fn is_right_to_left(c: Char) -> Bool {
  c is '\u{200F}' | '\u{590}'..='\u{8FF}' | '\u{FB1D}'..='\u{FDFF}' | '\u{FE70}'..='\u{FEFF}'
    | '\u{10800}'..='\u{10FFF}' | '\u{1E800}'..='\u{1EFFF}'
}
