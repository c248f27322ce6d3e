// All that's kept between visits: the game in play, those that were left midway, and the stars for
// each finished wash.
import json { Json }
import ./blends { Blend }
import ./bottles { can_pour }
import ./dealer { deal }
import ./evidence { confusions }
import ./game { Game, Mark, SheetIndex }
import ./garments { Garment }
import ./hint_choice { find_hint }
import ./hints { Answer }
import ./sheets { Sample }
import ./wash { Cycle, Wash }
import ./wash_name { WashName, WashNumber, last_wash_number }

pub table Award | label: Str {
  solved        | "Named what ran"
  thrifty       | "Had a sheet to spare"
  unaided       | "Took no hints"
}

pub fn awards(game: Game, wash: Wash) -> List<Award> {
  claim result.is_empty() == not game.is_won(wash)
  claim if game.is_won(wash) {
    result.has(:solved)
      and result.has(:thrifty) == (any sheet in game.sheets { sheet.runs.is_empty() })
      and result.has(:unaided) == not game.has_had_hint
  }

  claim result.size == Award.all.count(award => result.has(award))

  if not game.is_won(wash) { return [] }
  var earned: List<Award> = [:solved]
  if game.first_dry_sheet() is not none { earned.push(:thrifty) }
  if not game.has_had_hint { earned.push(:unaided) }
  earned
}

pub type Stars = Int where 0 <= it <= 3

// As with a Game, a save has the wash's name as two fields.
pub data Score is Json { cycle: Cycle, number: WashNumber, stars: Stars }

fn Score.name(self) -> WashName { WashName(@cycle, @number) }

fn Score.is_of(self, name: WashName) -> Bool { @cycle == name.cycle and @number == name.number }

pub type Progress {
  pub readonly game: Game,
  pub readonly scores: List<Score> = [],
  // The games that were begun, and left before their wash had been scored. The latest is first.
  set_aside: List<Game> = [],
  // The washes that have been removed from the list since they were last left.
  removed: List<WashName> = [],
}
  // Until a wash has been scored, it has just one game. So leaving it, or starting it again,
  // doesn't give back a sheet or forget a hint.
  claim every method {
    every name: WashName {
      (old self).has_finished(name) or @game_of(name).follows((old self).game_of(name))
    }
  }
  claim every method except [accuse] { @scores == old @scores }
  claim every method except [start, take_hint] { @game.has_had_hint == old @game.has_had_hint }
  claim every method except [start, toggle_mark] {
    @game.cleared == old @game.cleared and @game.suspects == old @game.suspects
  }
  claim every method except [start, remove] {
    every name: WashName { @is_listed(name) == (old self).is_listed(name) }
  }

pub Progress is Json

pub fn Progress.new() -> Progress { Progress { game: Game(WashName(:cottons, 1)) } }

// The wash's game as it stands, which is a new one if it hasn't been begun.
fn Progress.game_of(self, name: WashName) -> Game {
  if @game.is_of(name) { return @game }
  @set_aside.first_where(game => game.is_of(name)) else Game(name)
}

// Whether the wash was left midway, and hasn't been removed or taken up since.
spec fn Progress.is_listed(self, name: WashName) -> Bool {
  @is_midway(name) and not @game.is_of(name) and not @removed.has(name)
}

// Takes up a wash where it was left. One that has been scored starts afresh, just for practice.
pub fn Progress.start(edit self, name: WashName) {
  claim @game.name() == name
  claim @game == if (old self).has_finished(name) { Game(name) } else { (old self).game_of(name) }

  // Every wash that's still to be scored is kept just as it was, with its marks and its dabs.
  claim every other: WashName {
    @has_finished(other) or @game_of(other) == (old self).game_of(other)
  }

  // The list loses the wash that's taken up, and gains the one that's left if it's midway, even if
  // that was once removed.
  claim every other: WashName {
    @is_listed(other)
      == if @game.is_of(other) {
        false
      } else if old @game.is_of(other) {
        (old self).is_midway(other)
      } else {
        (old self).is_listed(other)
      }
  }

  left = @game.name()
  next = if @has_finished(name) { Game(name) } else { @game_of(name) }
  is_kept = @is_midway(left) and left != name
  @set_aside.retain(game => not game.is_of(name) and not game.is_of(left))
  if is_kept { @set_aside.insert(0, @game) }
  @removed.retain(other => other != left)
  @game = next
}

// Takes a wash off the list. Its game is kept, or removing it would give back its sheets, its
// solvent and the hint's star.
pub fn Progress.remove(edit self, name: WashName) {
  claim every other: WashName {
    @is_listed(other) == ((old self).is_listed(other) and other != name)
  }

  // The record, the game in play and every game that was set aside are just as they were.
  claim identical(self, Progress { ..old self, removed: @removed })

  if not @removed.has(name) { @removed.push(name) }
}

pub fn Progress.toggle_dab(edit self, index: SheetIndex, sample: Sample) -> Bool {
  @game.toggle_dab(index, sample)
}

pub fn Progress.run(edit self, index: SheetIndex, blend: Blend) -> Bool { @game.run(index, blend) }

// Answers a press of Hint. Every answer costs the star, even one that has no run to suggest.
pub fn Progress.take_hint(edit self, at_hand: SheetIndex) -> Answer {
  spec played = deal((old @game).name())
  claim old @game.is_over or @game.has_had_hint
  claim result is :run(_) or @game.sheets == old @game.sheets
  claim if result is :run(hint) { can_pour(@game.bottles(), hint.blend) }
  claim (result == :nothing_confused) == confusions(played, old @game.sheets).is_empty()
  claim match find_hint(played, old @game.sheets, at_hand) {
    some(hint) => result == :run(hint)
    none => result is not :run(_)
  }

  wash = deal(@game.name())
  hint = find_hint(wash, @game.sheets, at_hand)
  @game.take_hint(hint)
  if hint is some(found) { return :run(found) }
  if confusions(wash, @game.sheets).is_empty() { :nothing_confused } else { :no_useful_run }
}

pub fn Progress.toggle_mark(edit self, garment: Garment, mark: Mark) {
  @game.toggle_mark(garment, mark)
}

// Only a wash's first accusation is scored, since its answer is known after that.
pub fn Progress.accuse(edit self) {
  spec before = old @game
  spec accused = before.name()
  spec played = deal(accused)
  spec is_first = before.can_accuse() and not (old self).has_finished(accused)
  claim @game.is_over == (before.is_over or before.can_accuse())
  claim if not is_first { @scores == old @scores }
  claim if is_first {
    @scores
      == old @scores + [
        Score { cycle: accused.cycle, number: accused.number, stars: awards(@game, played).size },
      ]
  }

  // As the player sees it, naming what ran is never recorded as a loss, nor anything else as a win.
  claim if is_first {
    @stars_for(accused) is some(stars) and (stars > 0) == (before.suspects == played.guilty)
  }

  // No stars that are in the record are ever changed.
  claim every name: WashName {
    if (old self).has_finished(name) { @stars_for(name) == (old self).stars_for(name) }
  }

  if not @game.can_accuse() { return }
  @game.accuse()
  name = @game.name()
  if @has_finished(name) { return }
  stars = awards(@game, deal(name)).size
  @scores.push(Score { cycle: name.cycle, number: name.number, stars })
}

pub fn Progress.has_finished(self, name: WashName) -> Bool {
  claim result == any score in @scores { score.name() == name }

  @scores.any(score => score.is_of(name))
}

// The stars that the record has for the wash, if it has been scored.
pub fn Progress.stars_for(self, name: WashName) -> Stars? {
  @scores.first_where(score => score.is_of(name))?.stars
}

// Whether the wash has been begun, and is still to be scored.
pub fn Progress.is_midway(self, name: WashName) -> Bool {
  not @has_finished(name) and @game_of(name).is_begun()
}

// The games that "New wash" lists, with the most recently left first. A save that was edited by
// hand may have set anything aside, so each is checked.
pub fn Progress.left_midway(self) -> List<Game> {
  claim every name: WashName {
    result.count(game => game.is_of(name)) == if @is_listed(name) { 1 } else { 0 }
  }

  claim every game in result { game == @game_of(game.name()) }

  var passed_over = Set.of(@removed + @scores.map(score => score.name()))
  passed_over.add(@game.name())
  var listed = List<Game>()
  for at, game in @set_aside {
    invariant every name: WashName {
      is_seen = @set_aside[..at].any(seen => seen.is_of(name))
      passed_over.has(name)
          == (is_seen or @removed.has(name) or @has_finished(name) or @game.is_of(name))
        and listed.count(row => row.is_of(name)) == if is_seen and @is_listed(name) { 1 } else { 0 }
    }

    invariant every row in listed { row == @game_of(row.name()) }

    name = game.name()
    if not passed_over.has(name) and game.is_begun() { listed.push(game) }
    passed_over.add(name)
  }

  listed
}

// Whether the game in play is a replay that has been begun. `start` doesn't keep those.
pub fn Progress.is_practicing(self) -> Bool {
  @has_finished(@game.name()) and not @game.is_over and @game.is_begun()
}

// The first wash of the cycle that hasn't been touched. After the last, they start over.
pub fn Progress.next_number(self, cycle: Cycle) -> WashNumber {
  for number in 1..=last_wash_number {
    name = WashName(cycle, number)
    is_touched = @game.is_of(name) or @has_finished(name) or @is_midway(name)
    if not is_touched { return number }
  }

  @game.name().number % last_wash_number + 1
}

pub fn Progress.record_in(self, cycle: Cycle) -> Text {
  scores = @scores.filter(score => score.cycle == cycle)
  if scores.is_empty() { return "Not played yet" }
  stars = scores.sum(score => score.stars).with_noun("star", "stars")
  "Solved {scores.count(score => score.stars > 0)} of {scores.size}, with {stars}"
}
