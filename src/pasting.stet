// A printed challenge has to survive being pasted into a shell or after `new`, whoever signed it.
import shlex

// Leaves the challenge as it is, if a shell would pass on its words and none looks like an option.
pub fn quote(challenge: Str) -> Text {
  if challenge.split(' ').all(word => is_plain(word)) { challenge } else { shlex.quote(challenge) }
}

fn is_plain(word: Str) -> Bool {
  not word.is_empty() and not word.starts_with("-") and word.chars.all(char => is_plain_char(char))
}

fn is_plain_char(char: Char) -> Bool {
  if Int(char) >= 128 { return not char.is_unsafe_to_print() }
  char is 'a'..='z' | 'A'..='Z' | '0'..='9' | '-' | '_' | '.' | ',' | ':' | '@' | '+' | '/' | '%'
}

// Takes off the quotes, where there's no shell to do it.
pub fn unquote(pasted: Str) -> Text {
  if pasted.starts_with("'") and shlex.split(pasted) is some([word]) { word } else { pasted }
}

test "only a name that needs quotes gets them" {
  plain = "snack-1:12" + each("", ":Noodle", ":Mary Ann", ":Zoë", ":Jean-Luc Jr.", ":a:b")
  expect quote(plain) == plain

  risky = "snack-1:12:" + each("Tom & Jerry", ">_<", "$HOME", "a -h", "a  b")
  expect quote(risky) == "'{risky}'"
}

expect unquote("snack-1:12:'Noodle'") == "snack-1:12:'Noodle'"

test "the quotes come off any name" (name: Text) {
  expect unquote(quote("snack-1:12:{name}")) == "snack-1:12:{name}"
}
