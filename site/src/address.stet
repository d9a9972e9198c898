// What a link does, and how the address and the game follow each other. `?circle=ID` opens a
// circle, and `&chant=CODE` after that is a chant that a friend has sent. link.stet has the code.
import browser
import router
import widgets/toasts
import ./book { Fortune }
import ./circles { Circle, playground }
import ./game
import ./homemade { circle_from_id }
import ./link { code_for, round_from }
import ./progress
import ./round { Round }

fn query_for(circle: Str) -> Href { "?circle={circle}" }

// The site may be in any folder, even one whose name has an apostrophe.
pub fn link_to_circle(id: Str) -> Text {
  "{window.location.origin}{window.location.pathname.replace("'", "%27")}{query_for(id)}"
}

pub fn link_to_chant(fortune: Fortune) -> Text {
  "{link_to_circle(fortune.circle)}&chant={code_for(fortune.words)}"
}

fn named_circle() -> Circle? { circle_from_id(try router.query("circle")) }

pub fn sent_round() -> Round? { round_from(try named_circle(), try router.query("chant")) }

// The page opens on the circle that its address names, or else the furthest that has had a win.
pub fn opening_circle() -> Circle {
  if named_circle() is some(named) { return named }
  playground.last_where(it => progress.book.has_circle(it.id)) else playground[0]
}

task explain_broken_link {
  if router.query("chant") is not none and not game.is_sent {
    toasts.show("That link doesn't work, so there's no chant to sing.", kind: :warning)
    drop_chant()
  } else if router.query("circle") is not none and named_circle() is none {
    toasts.show("That link doesn't lead to a circle, so here's another.", kind: :warning)
  }
}

pub fn drop_chant() { router.replace(query_for(game.circle.id)) }

// A homemade circle has no square, so leaving one is a step that Back can undo.
pub fn leave_for(next: Circle) {
  if game.square is none {
    router.step(query_for(next.id))
  } else {
    router.replace(query_for(next.id))
  }
}

task follow_back_and_forward {
  loop {
    await Window.wait_for(["popstate"])
    show_named_circle()
  }
}

// A browser may keep a page that's left for another, and show it again just as it was.
task follow_return {
  loop {
    await Window.wait_for(["pagehide"])
    await Window.wait_for(["pageshow"])
    show_named_circle()
  }
}

// A sent chant stays until it's put away.
fn show_named_circle() {
  next = named_circle() else game.circle
  if not game.is_sent or next.id != game.circle.id { game.show_saved(next) }
}
