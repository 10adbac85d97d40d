// The part of an address, after its #, that holds a book. Links that have been sent can't be called
// back, so this format stays for good. Another one would need a key of its own.
import codec
import json
import ./manuscript { Manuscript }

const key = "book="

// It needs no escaping, and it doesn't end in punctuation that a chat would leave off.
pub fn fragment_for(written: Manuscript) -> Text {
  claim manuscript_in(result) == written

  key + codec.base64_url(json.encode(written))
}

// Returns none if it's cut short, since the JSON's last brace is then missing.
pub fn manuscript_in(fragment: Str) -> Manuscript? {
  bytes = try codec.from_base64_exact(try fragment.strip_prefix(key), codec.base64_url_safe)
  json.try_decode<Manuscript>(try bytes.utf8())
}

// Whether this is a link to a book, or the beginning of one.
pub fn is_link(fragment: Str) -> Bool {
  fragment.starts_with(key) or (not fragment.is_empty() and key.starts_with(fragment))
}
