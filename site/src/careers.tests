expect picture_of("QUEEN") == "👑" and picture_of("DRAGON") == "🌟"
expect ["PILOT", "ACTOR", "UMPIRE", "UNICORN"].map(job => article_of(job)) == ["a", "an", "an", "a"]

test "no prophecy names its job" {
  for career in Career.all {
    expect not career.prophecy.lower_ascii().contains(career.name)
  }
}
