// The count's clock, which sounds each beat when it's due, and the fanfare after a win's last.
import ./game
import ./music
import ./tune

// Each beat sounds this long after it's due, so a timer can be that late without its being heard.
const leeway = 40ms

task count_aloud {
  run while game.is_counting

  claim never uses Storage.set

  // The page's own handlers don't hear a drag, or a click that closes a dialog.
  await music.wake_speaker()

  var due = Clock.monotonic()
  loop {
    beat = game.round.next_beat() else return

    // After a long hold-up the rhythm starts afresh, so that the missed beats don't all come at
    // once.
    if Clock.monotonic() - due > leeway { due = Clock.monotonic() }
    due += tune.wait_before(beat)
    await sleep(due - Clock.monotonic())

    // The chant may have been changed meanwhile.
    if game.round.next_beat() != beat { continue }
    game.count_beat(due + leeway - Clock.monotonic())
  }
}

task celebrate {
  run while game.is_foretold

  music.celebrate(game.has_star)
}
