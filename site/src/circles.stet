// The twelve circles of the playground, easiest first. In the later ones, most of the ways to reach
// the next letter lead to a dead end.
import ./puzzle { Puzzle, chars_of }
import ./rhyme { words_in }

// `id` names a circle in the page's address and in what's saved. The job that `mystery` names is
// only hinted at until it has been spelled.
pub data Circle { id: Text, title: Text, tip: Text, puzzle: Puzzle, mystery: Text? = none }

// A tray is all the words of a circle's known chants, and the last job is its mystery.
data Plan { title: Text, tip: Text, letters: Text, chants: List<(Text, Text)> }

const plans: List<Plan> = [
  Plan {
    title: "Teatime",
    tip: "Each word counts round by its length, and knocks out the letter where it stops.",
    letters: "RLBTAPEIKO",
    chants: [
      ("PILOT", "magpie in your cherry pie"),
      ("BAKER", "bee in your cherry tea"),
      ("POET", "greedy flea cherry settee"),
    ],
  },
  Plan {
    title: "Round and Round",
    tip: "A long word goes right round the circle, and keeps on counting.",
    letters: "TEIHCVF",
    chants: [
      ("VET", "baboon and tablespoon"),
      ("CHEF", "silly baboon tiny balloon"),
      ("THIEF", "enormous cat under your hat"),
    ],
  },
  Plan {
    title: "The Duck Pond",
    tip: "Some letters stand in the circle twice. It matters which one falls.",
    letters: "EINRSNMDVEU",
    chants: [
      ("NURSE", "little snake with a cake"),
      ("DIVER", "speckled snake beside a lake"),
      ("MINER", "bulldog behind a little log"),
    ],
  },
  Plan {
    title: "The Seaside",
    tip: "You get each word only once, so save the lengths that you'll need.",
    letters: "RSAYSIOPTLRE",
    chants: [
      ("SAILOR", "salty chimpanzee in your stormy tea"),
      ("PIRATE", "dripping chimpanzee bobbed in your tea"),
      ("SPY", "snail and ponytail"),
    ],
  },
  Plan {
    title: "Feeding Time",
    tip: "End on a word that rhymes with an earlier one, and you'll get a gold star.",
    letters: "TCDAROOTOU",
    chants: [
      ("ACTOR", "pink kangaroo under a shoe"),
      ("DOCTOR", "big bear under your smelly chair"),
      ("TUTOR", "kangaroo in a smelly canoe"),
    ],
  },
  Plan {
    title: "The Haunted Castle",
    tip: "Drag the words of your chant about to try another order.",
    letters: "CCQHKWUNEIGENT",
    chants: [
      ("KNIGHT", "royal bat in a shivery cravat"),
      ("QUEEN", "wee kite in the twilight"),
      ("WITCH", "spooky gnat with a hat"),
    ],
  },
  Plan {
    title: "The Bandstand",
    tip: "Before you pick a word, look at where the next count will start.",
    letters: "CNDMMGSERAINUR",
    chants: [
      ("SINGER", "rocking king jived upon a swing"),
      ("DANCER", "big raccoon on the jingly moon"),
      ("DRUMMER", "the jingly king with a big ring"),
    ],
  },
  Plan {
    title: "Down on the Farm",
    tip: "There are three of A, and two each of E and R. Choose with care.",
    letters: "DAGEFERNAARM",
    chants: [
      ("FARMER", "merry crow in a muddy bungalow"),
      ("RANGER", "raggedy buffalo slept behind a banjo"),
      ("GARDENER", "old raggedy hedgehog slept upon a muddy log"),
    ],
  },
  Plan {
    title: "The Big Top",
    tip: "As the circle shrinks, a long word can do a short word's work.",
    letters: "LRCOAAOCWBTYN",
    chants: [
      ("CLOWN", "lollipop behind the pink shop"),
      ("ACROBAT", "dizzy top bounced on your stripy mop"),
      ("COWBOY", "big bear on a stripy chair"),
    ],
  },
  Plan {
    title: "The Sweet Shop",
    tip: "If you're stuck near the end, the mistake may be near the start.",
    letters: "ERWPIASRNARITT",
    chants: [
      ("ARTIST", "greedy prune sat under a spoon"),
      ("WRITER", "fat snake fell in a cheesecake"),
      ("PAINTER", "your greedy macaroon fell upon a spoon"),
    ],
  },
  Plan {
    title: "Lights Out",
    tip: "These jobs are long, and short words are scarce.",
    letters: "TEDVHTESERIEANC",
    chants: [
      ("TEACHER", "a sleepy baboon in your midnight lagoon"),
      ("DENTIST", "the tiny raccoon beside your midnight lagoon"),
      ("DETECTIVE", "the sleepy yawning dragonfly hid with your soft lullaby"),
    ],
  },
  Plan {
    title: "Over the Moon",
    tip: "It's the biggest circle in the playground. Good luck!",
    letters: "ANOEOSURATROAMTN",
    chants: [
      ("ASTRONAUT", "a shiny satellite whizzed into the silver twinkling moonlight"),
      ("ASTRONOMER", "a shiny twinkling raccoon flew past the silver new moon"),
      ("SANTA", "sprite through the twinkling night"),
    ],
  },
]

// This is worked out during the build, so a plan whose chants don't spell their jobs can't ship.
pub const playground: List<Circle> = List.filled_by(plans.size, at => chalk(at + 1, plans[at]))

fn chalk(number: Int, plan: Plan) -> Circle {
  chants = plan.chants.map(((name, words)) => (name, words_in(words)))
  puzzle = Puzzle.from_chants(chars_of(plan.letters), chants)
    else panic("a known chant doesn't spell its job")
  mystery = puzzle.jobs.last()?.name
  Circle { id: "{number}", title: plan.title, tip: plan.tip, puzzle, mystery }
}
