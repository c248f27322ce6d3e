// The panel that takes the controls' place once an accusation has been made.
import icons { Icon }
import ./play
import ./progress { Award, awards }
import ./verdict { garment_names, objections }

pub view Ending() {
  live is_won = play.game.is_won(play.wash)
  live earned = awards(play.game, play.wash)
  live recorded = play.progress.stars_for(play.wash_name)

  <section class="panel ending" aria-label="The verdict">
    <h2 tabindex="-1" autofocus>
      if @is_won { "Caught pink-handed!" } else { "That won't wash." }
    </h2>
    <p class="culprits">"It was " <strong>{garment_names(play.wash.guilty)}</strong> "."</p>
    if @is_won {
      <ul class="awards">
        for award in Award.all {
          <li class.earned={@earned.has(award)}>
            <Icon name={icons.star}/>
            if @earned.has(award) { {award.label} } else { <del>{award.label}</del> }
          </li>
        }
      </ul>
    }
    if @recorded is some(stars) and stars != @earned.size {
      <p class="practice">
        "This was practice, so your record for this wash stays at {stars.with_noun("star", "stars")}."
      </p>
    }
    <ul class="objections">
      for objection in objections(play.wash, play.game.suspects) { <li>{objection}</li> }
    </ul>
    <p class="muted">
      "The proof is on the bench, in two blends that tell the stain's dyes from all their lookalikes in this wash."
    </p>
    <button class="primary" on.click={play.start_next_wash()}>"Next wash"</button>
  </section>
}
