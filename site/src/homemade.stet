// Circles that players make for jobs of their own. One's id, such as "dragon-wizard-42", is all
// that's needed to make it again, so it can be sent to a friend in a link.
import random
import ./careers { Career }
import ./circles { Circle, playground }
import ./inventor { invent, letters_needed, most_letters_in_circle }
import ./puzzle { names_clash }

pub const most_jobs = 3

pub table Problem | advice: Str {
  too_few         | "A circle needs at least two jobs."
  too_many        | "A circle can have at most three jobs."
  misspelled      | "Each job has to be one word of 3 to 10 letters, from A to Z."
  too_alike       | "The jobs have to be different, and none can be the start of another."
  too_big         | "Those won't fit in one circle. Try shorter jobs, or ones that share more letters."
}

// Takes the jobs as they were typed, and ignores any that are blank.
pub fn make_circle(typed: [Text], seed: Size) -> Circle {
  jobs = typed.filter(job => not job.is_blank()).map(job => job.trim().upper_ascii())
  if problem_with(jobs) is some(problem) { fail problem }
  Circle {
    id: "{jobs.join("-").lower_ascii()}-{seed}",
    title: "A Homemade Circle",
    tip: "Each word counts round by its length, and knocks out the letter where it stops.",
    puzzle: invent(jobs, seed) else fail Problem.too_big,
  }
}

fn problem_with(jobs: [Text]) -> Problem? {
  if jobs.size < 2 { return :too_few }
  if jobs.size > most_jobs { return :too_many }
  if not jobs.all(job => 3 <= job.size <= 10 and job.bytes.all(c => c is 'A'..='Z')) {
    return :misspelled
  }

  if jobs.any(job => jobs.count(other => names_clash(job, other)) > 1) { return :too_alike }
  if letters_needed(jobs).size > most_letters_in_circle { return :too_big }
  none
}

// The circle that an id names, whether it's homemade or one of the playground's.
pub fn circle_from_id(id: Str) -> Circle? {
  if playground.first_where(circle => circle.id == id) is some(found) { return found }
  (jobs, some(digits)) = id.cut_last('-') else return none
  seed = try Size.of(try digits.to_int())
  make_circle(jobs.split('-').list().map(job => Text(job)), seed) catch _ { return none }
}

// Three of the playground's jobs that fit in a circle of a comfortable size.
pub fn surprise_jobs(seed: Int) -> List<Text> {
  var rng = random.new(seed)
  loop {
    jobs = rng.sample(Career.all, most_jobs).map(career => career.name.upper_ascii())
    if problem_with(jobs) is none and letters_needed(jobs).size <= 12 { return jobs }
  }
}
