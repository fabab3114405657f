// Which words are accepted together, and why an unknown factor makes no difference to that.
part of evidence

pub spec fn are_accepted(words: [Text], factors: [Factor]) -> Bool {
  every at, word in words {
    is_accepted(word, factors)
      and every earlier in 0..at { not forecast_one_factor(words[earlier], word) }
  }
}

// Whether a forecast is valid is left to `parse_forecast`, which sees no other word.
spec fn is_accepted(word: Str, factors: [Factor]) -> Bool {
  (name, some(rest)) = word.cut('=') else return false
  if rest.has(':') {
    any own in factors {
      own.name == name and parse_forecast(own, rest.split(',').list()) returns _
    }
  } else {
    is_unknown(word, factors)
      or any observation: Observation { is_list(word, factors, observation) }
  }
}

spec fn forecast_one_factor(a: [u8], b: [u8]) -> Bool {
  a.cut('=') is (name, some(rest))
    and b.cut('=') is (other, some(other_rest))
    and name == other
    and rest.has(':')
    and other_rest.has(':')
}

pub proof fn unknown_is_no_obstacle(words: [Text], at: Size, others: [Text], factors: [Factor]) {
  require at < words.size, is_unknown(words[at], factors), others == words[..at] + words[at + 1..]
  claim are_accepted(words, factors) == are_accepted(others, factors)
}
