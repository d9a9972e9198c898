// The chant book keeps a chant for each job that the player has spelled in each circle.
import json { Json }
import ./rhyme { ends_on_rhyme }

pub data Fortune { circle: Text, job: Text, words: List<Text> }
pub data Book { fortunes: Map<Text, Fortune> = Map() }

Fortune is Json
Book is Json

pub fn Fortune.has_star(self) -> Bool { ends_on_rhyme(@words) }

fn page_for(circle: Str, job: Str) -> Text { "{circle}/{job}" }

pub fn Book.find(self, circle: Str, job: Str) -> Fortune? { @fortunes.get(page_for(circle, job)) }

pub fn Book.has_circle(self, circle: Str) -> Bool { @fortunes.any((_, it) => it.circle == circle) }

// The newest chant takes the old one's place, unless that would cost a gold star.
pub fn Book.write(edit self, fortune: Fortune) {
  claim @fortunes.has(page_for(fortune.circle, fortune.job))
  claim every page, earlier in old @fortunes {
    @fortunes.get(page) is some(kept) and (kept.has_star() or not earlier.has_star())
  }

  page = page_for(fortune.circle, fortune.job)
  if @fortunes.get(page) is some(earlier) and earlier.has_star() and not fortune.has_star() {
    return
  }

  @fortunes[page] = fortune
}
