// The hint that the player has asked for, which lasts until it's out of date.
import ./game
import ./hint { Hint, hint_for }

pub var advice: Hint? = none

// Someone who has a job's tick, and not its gold star, must be after the star.
live wants_star = game.fortune_for(game.goal) is some(fortune) and not fortune.has_star()

pub fn ask() { @advice = hint_for(game.round, @wants_star) }

task forget {
  restart on game.words, game.goal, game.circle.id, @wants_star

  @advice = none
}
