// The chant book keeps two chants for each job of each circle: one that's wholly from the tray, and
// one that has words of the player's own.
import json { Json }
import ./rhyme { ends_on_rhyme, has_rhyming_end }

pub data Fortune { circle: Text, job: Text, words: List<Text>, is_own: Bool = false }

// A job's tick or star comes from `fortunes`, and its pencil mark from `own_fortunes`.
pub data Book { fortunes: Map<Text, Fortune> = Map(), own_fortunes: Map<Text, Fortune> = Map() }

Fortune is Json
Book is Json

pub fn Fortune.has_star(self) -> Bool {
  claim result == (has_rhyming_end(@words) and not @is_own)

  not @is_own and ends_on_rhyme(@words)
}

fn page_for(circle: Str, job: Str) -> Text {
  claim result.bytes == circle.bytes + ['/'] + job.bytes

  "{circle}/{job}"
}

pub fn Book.find(self, circle: Str, job: Str) -> Fortune? { @fortunes.get(page_for(circle, job)) }

pub fn Book.find_own(self, circle: Str, job: Str) -> Fortune? {
  @own_fortunes.get(page_for(circle, job))
}

pub fn Book.all(self) -> List<Fortune> { @fortunes.values() + @own_fortunes.values() }

pub fn Book.has_circle(self, circle: Str) -> Bool { @all().any(it => it.circle == circle) }

// The newest chant takes the place of the old one of its kind, unless that would cost a gold star.
pub fn Book.write(edit self, fortune: Fortune) {
  // Neither kind of chant ever touches the other's pages.
  claim if fortune.is_own {
    identical(@fortunes, old @fortunes) and @find_own(fortune.circle, fortune.job) == fortune
  } else {
    identical(@own_fortunes, old @own_fortunes)
      and @fortunes.has(page_for(fortune.circle, fortune.job))
  }

  claim every page, earlier in old @fortunes {
    @fortunes.get(page) is some(kept) and (kept.has_star() or not earlier.has_star())
  }

  spec would_cost_star = not fortune.is_own
    and not has_rhyming_end(fortune.words)
    and (old self).find(fortune.circle, fortune.job) is some(earlier)
    and earlier.has_star()
  claim if would_cost_star { identical(self, old self) }
  claim if not would_cost_star and not fortune.is_own {
    @find(fortune.circle, fortune.job) == fortune
  }

  // No other page is added or changed.
  claim every page: Text {
    page == page_for(fortune.circle, fortune.job)
      or (@fortunes.get(page) == (old @fortunes).get(page)
        and @own_fortunes.get(page) == (old @own_fortunes).get(page))
  }

  page = page_for(fortune.circle, fortune.job)
  would_lose_star =
    @fortunes.get(page) is some(earlier) and earlier.has_star() and not fortune.has_star()
  if fortune.is_own {
    @own_fortunes[page] = fortune
  } else if not would_lose_star {
    @fortunes[page] = fortune
  }
}

// Each job of each circle has a page to itself, as no job's name has a slash.
pub proof fn pages_are_apart(circle: Str, job: Str, other_circle: Str, other_job: Str) {
  require not job.has('/') and not other_job.has('/')
  claim (page_for(circle, job) == page_for(other_circle, other_job))
    == (circle == other_circle and job == other_job)
}
