// A form as a file, and as the end of a link.
import codec
import json
import ./form { Form }

// This is far more than any real form takes, and stops a huge file from freezing the page.
pub const max_bytes = 500_000

pub fn to_file(form: Form) -> Text { json.encode(form) }

// Reading checks the claims on Form and its parts, so a damaged or doctored form is refused whole.
pub fn from_file(text: Str) -> Form? {
  if text.size > max_bytes { none } else { json.try_decode<Form>(text) }
}

pub fn to_code(form: Form) -> Text { codec.base64_url(to_file(form)) }

pub fn from_code(code: Str) -> Form? {
  bytes = try codec.from_base64_exact(code, codec.base64_url_safe)
  from_file(try bytes.utf8())
}
