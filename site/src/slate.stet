// The chant so far, and the buttons that change it.
import icons { Icon }
import extra/sortable { Sortable }
import widgets/dialog
import ./chalk { ems_of }
import ./game
import ./hinting
import ./pencil { Pencil }
import ./tray { tone_of }

pub view Slate() {
  live title = if game.is_sent { "Your friend's chant" } else { "Your chant" }

  // On a phone the chant may have been scrolled back from its end, which is at 0.
  task show_latest_word {
    restart on game.words.last()

    Window.scroll("lines", 0, 0)
  }

  <section class="slate" aria-label={@title}>
    <header><h2>{@title}</h2><Controls/></header>
    <div id="lines" class="lines" tabindex="-1">
      if game.words.is_empty() {
        <p>"The words that you pick or write line up here."</p>
      } else if game.is_sent {
        <ul class="sung sent">
          for word in game.words {
            <li>
              <span class="word tone-{tone_of(word)}" class.now={is_now(word)}>
                <Lettering word={word}/>
              </span>
            </li>
          }
        </ul>
      } else {
        <Sortable
          class="sung"
          label="Words of your chant"
          items={game.words}
          id={word => word}
          name={word => word}
          flow={:across}
          on.move={game.move(value.id, value.to.index)}
        >
          view row(word) { <SungWord word={word}/> }
        </Sortable>
      }
    </div>
    if not game.is_sent { <Pencil/> }
  </section>
}

fn is_now(word: Text) -> Bool {
  game.next_beat is some(beat) and game.words[beat.word] == word
}

view Lettering(word: Text) {
  <span class="text" class.handwritten={game.is_own(word)} style.--ems={ems_of(word)}>{word}</span>
}

view SungWord(word: Text) {
  <span class="word tone-{tone_of(word)}" class.now={is_now(word)}>
    <button
      id="word-{game.words.find(word) else -1}"
      class="ghost rewrite"
      aria-label="Rewrite {word}"
      aria-pressed={pencil.old_word == word}
      on.click={pencil.begin_rewrite(word)}
    >
      <Lettering word={word}/>
      <Icon name={icons.pencil}/>
    </button>
    <button class="ghost" aria-label="Remove {word}" on.click={game.remove(word)}>
      <Icon name={icons.x}/>
    </button>
  </span>
}

pub action rub_out() {
  skip if running

  if game.round.has_words_to_lose() and not await may_rub_out() { return }
  game.clear()
}

fn may_rub_out() -> Bool {
  await dialog.confirm(
    "Rub out your unfinished chant?",
    detail: "The words that you wrote yourself would be gone for good.",
    accept: "Rub it out",
    decline: "Keep it",
    is_destructive: true,
  )
}

view Controls() {
  live can_shorten = not game.words.is_empty() and not game.is_sent

  <div class="controls">
    <button class="sing" disabled={game.words.is_empty()} on.click={game.sing_or_skip()}>
      if game.is_counting {
        <Icon name={icons.fast_forward}/>"Skip"
      } else {
        <Icon name={icons.music}/>"Sing it"
      }
    </button>
    <button disabled={not @can_shorten} on.click={game.take_back()}>
      <Icon name={icons.undo_2}/>"Take back"
    </button>
    <button disabled={not @can_shorten} on.click={rub_out()}>
      <Icon name={icons.eraser}/>"Rub out"
    </button>
    <button disabled={game.round.is_won()} on.click={hinting.ask()}>
      <Icon name={icons.lightbulb}/>"Hint"
    </button>
  </div>
}
