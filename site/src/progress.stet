// All that's kept between visits: the game in play, and the stars for each finished wash.
import json { Json }
import ./dealer { WashNumber, last_wash_number }
import ./game { Game }
import ./wash { Cycle, Wash }

pub table Award | label: Str {
  solved        | "Named what ran"
  thrifty       | "Had a sheet to spare"
  unaided       | "Took no hints"
}

pub fn awards(game: Game, wash: Wash) -> List<Award> {
  claim result.is_empty() == not game.is_won(wash)

  if not game.is_won(wash) { return [] }
  var earned: List<Award> = [:solved]
  if game.first_dry_sheet() is not none { earned.push(:thrifty) }
  if not game.has_had_hint { earned.push(:unaided) }
  earned
}

pub type Stars = Int where 0 <= it <= 3

pub data Score is Json { cycle: Cycle, number: WashNumber, stars: Stars }

pub data Progress is Json { game: Game, scores: List<Score> = [] }

// Only a wash's first accusation is scored, since its answer is known after that.
pub fn Progress.accuse(edit self, wash: Wash) {
  if not @game.can_accuse() { return }
  @game.accuse()
  if @has_finished(@game.cycle, @game.number) { return }
  @scores.push(Score { cycle: @game.cycle, number: @game.number, stars: awards(@game, wash).size })
}

fn Progress.has_finished(self, cycle: Cycle, number: Int) -> Bool {
  @scores.any(score => score.cycle == cycle and score.number == number)
}

// The first wash of the cycle that's neither finished nor in play. After the last, they start over.
pub fn Progress.next_number(self, cycle: Cycle) -> WashNumber {
  for number in 1..=last_wash_number {
    if (cycle, number) != (@game.cycle, @game.number) and not @has_finished(cycle, number) {
      return number
    }
  }

  @game.number % last_wash_number + 1
}

pub fn Progress.record_in(self, cycle: Cycle) -> Text {
  scores = @scores.filter(score => score.cycle == cycle)
  if scores.is_empty() { return "Not played yet" }
  stars = scores.sum(score => score.stars).with_noun("star", "stars")
  "Solved {scores.count(score => score.stars > 0)} of {scores.size}, with {stars}"
}
