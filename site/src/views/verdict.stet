// The card at the end of a night, or of a rematch.
import widgets/dialog
import ../art/beetles { shell_of }
import ../controls
import ../play
import ../rules/attempt { Attempt }
import ../rules/game { Game }
import ../rules/night { Night }
import ../rules/score { Tally }
import ../saved
import ./keeping { Keeping }
import ./route_map { RouteMap }
import ./title { Rosette }
import ./words { ordinal, race_time, road_width }

pub view Verdict(attempt: Attempt) {
  // The player may still be pressing to dash, so a click beside this card mustn't close it.
  <dialog.AlertDialog
    class="slab verdict"
    aria-label={if attempt.is_rematch { "The end of the rematch" } else { "The end of the night" }}
    on.close={play.show_title()}
    on.keydown={controls.press_key(event)}
  >
    if attempt.tally() is some(tally) {
      <Homecoming game={attempt.game} tally={tally}/>
    } else if attempt.game.stage is :over(:home(position)) {
      <Results attempt={attempt} position={position}/>
    } else {
      <Mishap game={attempt.game}/>
    }
    if attempt.is_rematch {
      <p class="aside">"A rematch earns no score or rosette, and opens no night."</p>
    }
    if attempt.course.record is not none { <Keeping course={attempt.course}/> }
    if attempt.is_rematch {
      <RematchChoices night={attempt.game.night}/>
    } else {
      <NightChoices attempt={attempt}/>
    }
  </dialog.AlertDialog>
}

view NightChoices(attempt: Attempt) {
  live next_night = if attempt.tally() is none { none } else { attempt.game.night.next() }

  <div class="choices">
    if @next_night is some(night) {
      <button class="primary" autofocus on.click={play.begin(night)}>"Next night"</button>
    }
    <button
      class.primary={@next_night is none}
      autofocus={@next_night is none}
      on.click={play.begin(attempt.game.night)}
    >
      "Try again"
    </button>
    if attempt.has_course() {
      <button on.click={play.race_again()}>"Race it again"</button>
    }
    <button on.click={play.show_title()}>"All nights"</button>
  </div>
}

view RematchChoices(night: Night) {
  <div class="choices">
    <button class="primary" autofocus on.click={play.race_again()}>"Race it again"</button>
    // A course can outlast the album, and mustn't be a way into a night that's shut.
    <button disabled={not saved.album.is_open(night)} on.click={play.begin(night)}>
      "Lay a new course"
    </button>
    <button on.click={play.show_title()}>"All nights"</button>
  </div>
}

table greeting(night: Night, position: Int) -> Str {
  :sixth | 1 => "The stink of the century!"
  _      | 1 => "First to the feast!"
  _      | 5 => "Home at last."
  _      | _ => "Pollinated!"
}

view Homecoming(game: Game, tally: Tally) {
  live honors = tally.honors(game.night)

  <hgroup>
    <h2>{greeting(game.night, tally.position)}</h2>
    <p>
      "You laid {(game.trail.length() / 100.0).to_fixed(0)} m of stink, {road_width(game)} cm wide."
    </p>
    if game.race is some(race) {
      <p>"You raced it in " <b>{race_time(race.player.time())}</b> "."</p>
    }
  </hgroup>
  <RouteMap game={game}/>
  <dl class="tally">
    <Line points={tally.fainting_points()}>"{tally.fainted} of {game.night.visitors} fainted"</Line>
    <Line points={tally.chain_points()}>"Longest chain: {tally.longest_chain}"</Line>
    <Line points={tally.race_points()}>"{ordinal(tally.position)} beetle home"</Line>
    <Line points={tally.time_points()}>
      "{tally.seconds_spare} s to spare"
      if game.reprieve > 0 { <small>" (extra time doesn’t count)"</small> }
    </Line>
    <Line points={tally.score()}>
      "Score " <small>"best {saved.album.best(game.night).score.with_commas()}"</small>
    </Line>
  </dl>
  <ul class="prizes">
    <Prize is_won={@honors.got_home}>"Get home"</Prize>
    <Prize is_won={@honors.won}>"Come first"</Prize>
    <Prize is_won={@honors.met_quota}>"Floor {game.night.quota}"</Prize>
  </ul>
}

view Line(points: Int, children: view()) {
  <div><dt>children()</dt><dd>{points.with_commas()}</dd></div>
}

view Prize(is_won: Bool, children: view()) {
  <li class.missed={not is_won}>
    <Rosette is_won={is_won}/>
    children()
    if not is_won { <span class="sr-only">" (missed)"</span> }
  </li>
}

view Results(attempt: Attempt, position: Int) {
  <hgroup>
    <h2>
      if attempt.is_new_record { "New record!" } else { {greeting(attempt.game.night, position)} }
    </h2>
    if attempt.course.time() is some(record) {
      <p>"This course’s record is " <b>{race_time(record)}</b> "."</p>
    }
  </hgroup>
  <RouteMap game={attempt.game}/>
  <ol class="standings">
    for runner in attempt.standings key runner.breed {
      <li class.you={runner.breed == :you}>
        <i style.background-color={shell_of(runner.breed)}></i>
        <span>{runner.breed.title}</span>
        <span>
          if runner.is_home() {
            {race_time(runner.time())}
          } else {
            "{runner.meters_to_go()} m behind"
          }
        </span>
      </li>
    }
  </ol>
}

view Mishap(game: Game) {
  <hgroup>
    if game.stage == :over(:snapped) {
      <h2>"Spread too thin!"</h2>
      <p>"There’s only one lump a night, and it ran out. Try fewer swerves, or fewer noses."</p>
    } else {
      <h2>"The bloom collapsed."</h2>
      if game.race is some(race) {
        <p>"You were {race.player.meters_to_go()} m from home. Dash when the hint says so."</p>
        <p>"Falling off costs time. Let go before a hairpin, and your beetle trots round it."</p>
      } else {
        <p>"The beetles never caught a whiff. They’re in the compost, at the far right."</p>
      }
    }
  </hgroup>
  <RouteMap game={game}/>
}
