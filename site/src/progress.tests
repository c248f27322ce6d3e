import json
import ./helpers { handmade_wash }

fn suspecting(garments: [Garment], number: WashNumber) -> Game {
  var game = Game(WashName(:cottons, number))
  for garment in garments { game.toggle_mark(garment, :suspected) }
  game
}

test "a win earns a star, and a spare sheet and no hints earn one each" {
  (sheets_run, is_hinted, expected) = each(
    (2, false, "solved thrifty unaided"),
    (3, false, "solved unaided"),
    (2, true, "solved thrifty"),
    (3, true, "solved"),
  )

  var game = suspecting([:ankle_sock, :mitten], 1)
  if is_hinted { game.take_hint(none) }
  for index in 0..3 { expect game.toggle_dab(index, :stain) }
  for index in 0..sheets_run { expect game.run(index, :wwww) }
  game.accuse()
  expect awards(game, handmade_wash()).map(award => award.name).join(" ") == expected
}

test "playing a lost wash again doesn't improve its score" {
  var progress = Progress { game: suspecting([:ankle_sock, :scarf], 1) }
  progress.accuse()
  for number in [1, 3] {
    progress.game = suspecting(deal(WashName(:cottons, number)).guilty.members(), number)
    progress.accuse()
  }

  expect progress.record_in(:cottons) == "Solved 1 of 2, with 3 stars"
  expect [1, 2, 3].map(number => progress.stars_for(WashName(:cottons, number)))
    == [some(0), none, some(3)]
  expect progress.stars_for(WashName(:boil, 1)) is none
  expect progress.record_in(:boil) == "Not played yet"
  expect progress.next_number(:cottons) == 2 and progress.next_number(:boil) == 1
}

test "someone who has finished every wash still gets another" {
  scores = List.filled_by(999, i => Score { cycle: :boil, number: i + 1, stars: 3 })
  expect Progress { game: Game(WashName(:boil, 999)), scores }.next_number(:boil) == 1
}

test "several washes can be left midway, and each comes back as it was" {
  var progress = Progress()
  var left = List<Game>()
  for name in [WashName(:cottons, 1), WashName(:boil, 1), WashName(:cottons, 2)] {
    progress.start(name)
    expect progress.toggle_dab(left.size, :stain) and progress.run(left.size, :wwww)
    progress.toggle_mark(:scarf, :cleared)
    left.push(progress.game)
  }

  expect progress.next_number(:cottons) == 3 and progress.next_number(:boil) == 2
  for game in left {
    progress.start(game.name())
    expect progress.game == game and progress.set_aside.size == 2
  }
}

test "a wash that was only looked at, or has been scored, isn't set aside" {
  var progress = Progress { game: suspecting([:mitten, :rugby_sock], 1) }
  progress.accuse()
  for number in [2, 3] { progress.start(WashName(:cottons, number)) }
  expect progress.set_aside == [] and progress.next_number(:cottons) == 2
}

test "a replay counts as practice from its first move until its accusation" {
  var progress = Progress { game: suspecting([:mitten, :rugby_sock], 1) }
  expect not progress.is_practicing()
  progress.accuse()
  expect not progress.is_practicing()
  progress.start(WashName(:cottons, 1))
  expect not progress.is_practicing()
  progress.toggle_mark(:scarf, :cleared)
  expect progress.is_practicing()
}

test "in every Eco wash, making each hint's run ends with nothing confused and a blank sheet" {
  set_time_limit(120s)
  for number in 1..=last_wash_number {
    var progress = Progress(), runs = 0
    var at_hand: SheetIndex = 0
    progress.start(WashName(:eco, number))
    while progress.take_hint(at_hand) is :run(hint) {
      expect progress.run(hint.index, hint.blend)
      (at_hand, runs) = (hint.index, runs + 1)
    }

    expect progress.take_hint(at_hand) == :nothing_confused
    expect runs <= 3 and progress.game.sheets.any(sheet => sheet.lanes.is_empty())
  }
}

test "whatever an edited save has set aside, a wash is listed only if it's midway, and just once" {
  marked = [1, 2, 3].map(number => suspecting([:mitten], number))
  progress = Progress {
    game: marked[0],
    scores: [Score { cycle: :cottons, number: 2, stars: 0 }],
    set_aside: marked
      + [Game(WashName(:cottons, 4)), suspecting([:scarf], 3), suspecting([:scarf], 4)],
  }

  expect progress.left_midway() == [marked[2]]
}

type FewNumber = Int where 1 <= it <= 3
type Step = start(is_eco: Bool, FewNumber) | remove(is_eco: Bool, FewNumber) | dab | run | accuse

fn name_for(is_eco: Bool, number: FewNumber) -> WashName {
  WashName(if is_eco { :eco } else { :cottons }, number)
}

test "after any moves, the list is the one that a player would have kept by hand" (
  steps: [Step; 60],
) {
  var progress = Progress()
  var by_hand = List<Game>(), scored = List<WashName>()
  for step in steps {
    game = copy progress.game
    name = game.name()
    match step {
      :start(is_eco, number) => {
        if game != Game(game.name()) and not scored.has(name) { by_hand.insert(0, game) }

        by_hand.retain(left => left.name() != name_for(is_eco, number))
        progress.start(name_for(is_eco, number))
      }
      :remove(is_eco, number) => {
        by_hand.retain(left => left.name() != name_for(is_eco, number))
        progress.remove(name_for(is_eco, number))
      }
      :dab => _ = progress.toggle_dab(0, :stain)
      :run => _ = progress.run(0, :wwvs)
      :accuse => {
        for garment in Garment.all[..2] { progress.toggle_mark(garment, :suspected) }
        progress.accuse()
        scored.push(name)
      }
    }

    progress = json.decode<Progress>(json.encode(progress))
    expect progress.left_midway() == by_hand
  }
}
