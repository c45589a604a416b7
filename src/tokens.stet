// Reads a setting that lists tokens, and refuses any that's short enough to be guessed or that
// looks like two pairs run together.
import json
import settings
import server/config

const min_token_size = 16

pub fn read(setting: Literal) -> config.Tokens {
  // The library only keeps each token's hash, so these checks look at the setting's own text.
  secret = settings.secret(setting)
  if secret is some(value) and lacks_a_comma(value.expose()) {
    fail config.invalid(
      setting,
      "pairs need commas between them. Use JSON for a token with a colon after a space or a ;",
    )
  }

  sizes = secret.map(value => token_sizes(value.expose())) else none
  if sizes is some(listed) and listed.any(size => size < min_token_size) {
    // The message leaves the name out too, since it may be a token in the wrong place.
    fail config.invalid(
      setting,
      "every token needs at least {min_token_size} bytes, so check the size and order of each pair",
    )
  }

  tokens = config.tokens_from_env(setting)  // This explains what's wrong with any other value.
  if sizes is none {
    fail config.invalid(setting, "the sizes of its tokens couldn't be checked")
  }

  tokens
}

// A setting has NAME:TOKEN pairs with commas between them, or a JSON object from tokens to names.
fn is_json(value: Str) -> Bool { value.trim_start().starts_with("\{") }

const mistaken_separators = ascii_set(" ;")

// The library would take "a:TOKEN b:TOKEN" for one pair, whose token nobody has.
fn lacks_a_comma(value: Str) -> Bool {
  not is_json(value) and value.split(',').any(pair => {
    pair.cut(':').1 is some(token)
      and token.find_in(mistaken_separators) is some(at)
      and token.bytes[at..].has(':')
  })
}

// Returns none if the value is in neither form.
fn token_sizes(value: Str) -> List<Int>? {
  if is_json(value) {
    return json.parse(value).root().entries().map(member => member.name.size) catch _ { none }
  }

  var sizes = List<Int>()
  for pair in value.split(',') {
    (_, token) = pair.cut(':')
    sizes.push((try token).size)
  }

  sizes
}
