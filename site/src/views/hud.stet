// The gauges and the hints that lie over the picture during a night.
import ../rules/attempt { Attempt }
import ./route_map { RouteMap }
import ./words

pub view Hud(attempt: Attempt) {
  live headline = words.headline(attempt.game)
  live fainted = attempt.game.house.crowd.fallen.size

  game = attempt.game

  <div class="hud">
    <header>
      <dl class="gauges">
        <Gauge name="Bloom" is_alarming={game.seconds_left() <= 10 or words.must_dash(game)}>
          "{game.seconds_left()} s"
        </Gauge>
        <Gauge name="Road home" is_alarming={words.is_about_to_snap(game)}>
          <i class="girth" style.height="{words.road_width(game) / 4}px"></i>
          "{words.road_width(game)} cm"
        </Gauge>
        if game.race is some(race) {
          position = if game.stage is :over(:home(final)) { final } else { race.position() }
          <Gauge name="Place">"{words.ordinal(position)} " <small>"of 5"</small></Gauge>
        } else {
          <Gauge name="Fainted">
            "{@fainted} "
            <small>
              if @fainted < game.night.quota { "goal {game.night.quota}" } else { "goal met" }
            </small>
          </Gauge>
        }
      </dl>
      if attempt.is_rematch and game.race is some(race) {
        <dl class="gauges clock">
          <Gauge name="Time">{words.race_time(race.player.time())}</Gauge>
          if attempt.course.time() is some(record) {
            <Gauge name="Record">{words.race_time(record)}</Gauge>
          }
        </dl>
      }
      <RouteMap game={game} ghost={attempt.ghost?.beetle()}/>
    </header>
    if not @headline.is_empty() { <p class="headline" key={@headline}>{@headline}</p> }
    <p class="hint" role="status">{words.hint(game)}</p>
  </div>
}

view Gauge(name: Str, is_alarming: Bool = false, children: view()) {
  <div class="slab" class.alarming={is_alarming}><dt>{name}</dt><dd>children()</dd></div>
}
