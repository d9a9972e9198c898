// What the playground foretells for each job. A prophecy is also the clue to a mystery job, so it
// never gives the name away.

pub table Career | picture: Str | prophecy: Str {
  acrobat        | "🤸"         | "You'll see the world upside down."
  actor          | "🎭"         | "You'll be somebody else every night."
  artist         | "🎨"         | "You'll hang in all the best galleries."
  astronaut      | "🚀"         | "You'll leave your footprints on the moon."
  astronomer     | "🔭"         | "You'll stay up late and name a comet."
  baker          | "🥐"         | "You'll rise early, and so will your bread."
  barber         | "💈"         | "You'll know all the short cuts."
  builder        | "🧱"         | "You'll raise the roof."
  chef           | "🍳"         | "You'll wear a tall hat and lick the spoon."
  chemist        | "🧪"         | "You'll make things fizz, on purpose."
  clown          | "🤡"         | "You'll have very big shoes to fill."
  cowboy         | "🤠"         | "You'll twirl a lasso and ride into the sunset."
  dancer         | "🩰"         | "You'll always be on your toes."
  dentist        | "🦷"         | "You'll leave everyone open-mouthed."
  detective      | "🔍"         | "You'll always find out whodunit."
  diver          | "🤿"         | "You'll shake hands with an octopus."
  doctor         | "🩺"         | "You'll make everybody say “aah”."
  drummer        | "🥁"         | "You'll keep the beat with two sticks."
  farmer         | "🚜"         | "You'll be outstanding in your field."
  gardener       | "🌻"         | "You'll have green fingers and muddy knees."
  jockey         | "🏇"         | "You'll win by a nose."
  judge          | "⚖️"         | "You'll always have the last word."
  juggler        | "🤹"         | "You'll keep it all up in the air."
  knight         | "🛡️"         | "You'll clank wherever you go."
  magician       | "🎩"         | "You'll never run out of rabbits."
  miner          | "⛏️"         | "You'll dig for gold, deep underground."
  nurse          | "🩹"         | "You'll make it all better."
  painter        | "🖌️"         | "You'll give every wall two coats."
  pilot          | "✈️"         | "You'll eat your lunch above the clouds."
  pirate         | "🦜"         | "You'll know where X marks the spot."
  plumber        | "🔧"         | "You'll have the best pipe dreams."
  poet           | "📜"         | "You'll spend your time on verse and rhyme."
  potter         | "🏺"         | "You'll be paid to play with mud."
  queen          | "👑"         | "You'll see your face on every stamp."
  ranger         | "🌲"         | "You'll know every bear by name."
  sailor         | "⛵"         | "You'll see all seven seas."
  santa          | "🎅"         | "You'll work just one night a year."
  singer         | "🎤"         | "You'll hit the highest note of all."
  spy            | "🕶️"         | "You'll keep secrets and wear a false nose."
  tailor         | "🧵"         | "You'll have them all in stitches."
  teacher        | "🍎"         | "You'll never have to leave school."
  thief          | "💰"         | "Rich man, poor man, beggar man…"
  tutor          | "📚"         | "You'll give lessons to one pupil at a time."
  vet            | "🐾"         | "You'll be licked by your patients."
  witch          | "🧹"         | "You'll fly to work on a broom."
  wizard         | "🧙"         | "You'll be awfully good at spelling."
  writer         | "🖋️"         | "You'll decide how the story ends."
}

// People can make a circle for any job at all, so a name may not be in the table.
fn career_of(job: Str) -> Career? { Career.from_name(job.lower_ascii()) }

pub fn picture_of(job: Str) -> Text { career_of(job)?.picture else "🌟" }

pub fn prophecy_of(job: Str) -> Text {
  career_of(job)?.prophecy else "The rope has spoken, and the rope is never wrong."
}

// "A" or "an" goes by sound. This goes by spelling, with the commonest exceptions.
pub fn article_of(job: Str) -> Text {
  if ["UNI", "USE", "EU"].any(start => job.starts_with(start)) { return "a" }
  if job.bytes.first() is some('A' | 'E' | 'I' | 'O' | 'U') { "an" } else { "a" }
}
