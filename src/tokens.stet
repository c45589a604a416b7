// Reads a setting that lists tokens, and refuses any that's short enough to be guessed.
import json
import settings
import server/config

const min_token_size = 16

pub fn read(setting: Literal) -> config.Tokens {
  // The library only keeps each token's hash, so the sizes come from the setting's own text.
  sizes = settings.secret(setting).map(value => token_sizes(value.expose())) else none
  if sizes is some(listed) and listed.any(size => size < min_token_size) {
    // The message leaves the name out too, since it may be a token in the wrong place.
    fail config.invalid(
      setting,
      "every token needs at least {min_token_size} bytes, so check the size and order of each pair",
    )
  }

  tokens = config.tokens_from_env(setting)  // This explains what's wrong with any other value.
  if sizes is none {
    fail config.invalid(setting, "the sizes of its tokens couldn't be checked")
  }

  tokens
}

// The value has NAME:TOKEN pairs with commas between them, or a JSON object from tokens to names.
// Returns none if it's neither.
fn token_sizes(value: Str) -> List<Int>? {
  if value.trim_start().starts_with("\{") {
    return json.parse(value).root().entries().map(member => member.name.size) catch _ { none }
  }

  var sizes = List<Int>()
  for pair in value.split(',') {
    (_, token) = pair.cut(':')
    sizes.push((try token).size)
  }

  sizes
}
