// What people may write, as a team's name or a dispute's reason.
import unicode

// Spaces at the ends don't count, since they aren't stored.
pub fn is_printable(text: Str, max_chars: Int) -> Bool {
  1 <= unicode.trim(text).char_count() <= max_chars
    and not text.char_list().any(c => c.is_unsafe_to_print())
}
