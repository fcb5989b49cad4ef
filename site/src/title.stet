// The first screen, which explains the game and starts a run.
import icons { Icon }
import ./game { Breed }
import ./play
import ./records
import ./wording { clock }

var breed = Breed.dragon

pub view Title() {
  <section class="panel title">
    <h1><small>"Drifting the "</small>"Dragon Curve"</h1>
    <p class="story">
      "Fold a strip of paper again and again, open each crease to a right angle, and drive it. "
      "After every lap the track unfolds a copy of itself, backward and mirrored."
    </p>
    <ul class="how">
      <li>
        <kbd class="left"><Icon name={icons.arrow_left}/></kbd>"Hold left through blue corners"
      </li>
      <li>
        <kbd class="right"><Icon name={icons.arrow_right}/></kbd>"Hold right through red ones"
      </li>
      <li><kbd><Icon name={icons.zap}/></kbd>"Link drifts to keep up speed"</li>
    </ul>
    <form on.submit={play.start(@breed)}>
      <fieldset>
        <legend class="sr-only">"Size of dragon"</legend>
        for choice in Breed.all { <Choice breed={choice}/> }
      </fieldset>
      <div class="buttons">
        <button class="primary" autofocus>"Start driving"</button>
        if records.last_dragon is not none {
          <button type="button" on.click={play.show_last_dragon()}>"Your last dragon"</button>
        }
      </div>
    </form>
  </section>
}

view Choice(breed: Breed) {
  <label class="choice">
    <input
      type="radio"
      name="breed"
      aria-label={breed.title}
      checked={@breed == breed}
      on.change={@breed = breed}
    />
    <strong>{breed.title}</strong>
    <span>"{breed.laps} laps"</span>
    if records.best(breed) is some(seconds) {
      <span class="best">"best {clock(seconds)}"</span>
    } else {
      <span>"about {breed.about_minutes} min"</span>
    }
  </label>
}
