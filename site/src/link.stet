// How a chant's words travel in a link. They're a JSON list, so a link that's cut short never reads
// as a shorter chant, and that's in base64, which a message leaves alone and which spoils nothing.
import codec
import json
import ./circles { Circle }
import ./round { Round }

pub fn code_for(words: List<Text>) -> Text {
  // So it has no space, and no apostrophe of either kind.
  claim every c in result.bytes { c.is_letter() or c.is_digit() or c == '-' or c == '_' }

  codec.base64_url(json.encode(words))
}

fn words_from(code: Str) -> List<Text>? {
  bytes = try codec.from_base64_exact(code, codec.base64_url_safe)
  json.try_decode<List<Text>>(try bytes.utf8())
}

// This is none unless the code's chant spells a job in this circle.
pub fn round_from(take circle: Circle, code: Str) -> Round? {
  claim if result is some(round) { round.is_sent and round.is_won() and round.circle == circle }

  Round.sent(circle, try words_from(code))
}

// A winning chant arrives as exactly the words that were sent, and they spell the same job.
pub proof fn arrives_whole(won: Round) {
  require won.is_won()

  claim if round_from(won.circle, code_for(won.fortune().words)) returns opened {
    opened is some(round)
      and round.chant.words == won.chant.words
      and round.fortune().job == won.fortune().job
  }

  words = won.fortune().words
  codec.base64_round_trip(json.encode(words), codec.base64_url_safe)
  prove words_from(code_for(words)) == words
  if Round.sent(won.circle, words) is some(round) {
    utf8_back(round.fortune().job, won.fortune().job)
  }
}
