// Finds the code in an address. A link that's in a sentence may have anything stuck to its end.
import ./spelling { is_in_any_base64, is_in_codes }

// What follows the #. One bad percent escape, as in "”%", doesn't stop the others being decoded.
pub fn fragment_of(address: Str) -> List<u8> {
  (address.cut('#').1 else "").percent_decode_lenient()
}

// Leaves off whatever is at the end that no code holds.
pub fn code_in(fragment: [u8]) -> [u8] { up_to_last(fragment, is_in_codes) }

// This leaves less off, since a code that has been respelled may end in a + or a /.
pub fn respelled_code_in(fragment: [u8]) -> [u8] { up_to_last(fragment, is_in_any_base64) }

fn up_to_last(bytes: [u8], is_kept: fn(u8) -> Bool) -> [u8] {
  bytes[..1 + (bytes.find_last_where(is_kept) else -1)]
}
