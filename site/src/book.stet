// The chant book keeps a chant for each job that the player has spelled in each circle.
import json { Json }
import ./rhyme { ends_on_rhyme, has_rhyming_end }

pub data Fortune { circle: Text, job: Text, words: List<Text> }
pub data Book { fortunes: Map<Text, Fortune> = Map() }

Fortune is Json
Book is Json

pub fn Fortune.has_star(self) -> Bool { ends_on_rhyme(@words) }

fn page_for(circle: Str, job: Str) -> Text {
  claim result.bytes == circle.bytes + ['/'] + job.bytes

  "{circle}/{job}"
}

pub fn Book.find(self, circle: Str, job: Str) -> Fortune? { @fortunes.get(page_for(circle, job)) }

pub fn Book.has_circle(self, circle: Str) -> Bool { @fortunes.any((_, it) => it.circle == circle) }

// The newest chant takes the old one's place, unless that would cost a gold star.
pub fn Book.write(edit self, fortune: Fortune) {
  claim @fortunes.has(page_for(fortune.circle, fortune.job))
  claim every page, earlier in old @fortunes {
    @fortunes.get(page) is some(kept) and (kept.has_star() or not earlier.has_star())
  }

  spec would_cost_star = not has_rhyming_end(fortune.words)
    and (old self).find(fortune.circle, fortune.job) is some(earlier)
    and has_rhyming_end(earlier.words)
  claim if would_cost_star { identical(self, old self) }
  claim if not would_cost_star { @find(fortune.circle, fortune.job) == fortune }

  // No other page is added or changed.
  claim every page: Text {
    page == page_for(fortune.circle, fortune.job)
      or @fortunes.get(page) == (old @fortunes).get(page)
  }

  page = page_for(fortune.circle, fortune.job)
  if @fortunes.get(page) is some(earlier) and earlier.has_star() and not fortune.has_star() {
    return
  }

  @fortunes[page] = fortune
}

// Each job of each circle has a page to itself, as no job's name has a slash.
pub proof fn pages_are_apart(circle: Str, job: Str, other_circle: Str, other_job: Str) {
  require not job.has('/') and not other_job.has('/')
  claim (page_for(circle, job) == page_for(other_circle, other_job))
    == (circle == other_circle and job == other_job)
}
