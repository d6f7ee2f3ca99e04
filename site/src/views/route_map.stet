// The whole hall at a glance: the route, the queue, and where everyone has got to.
import ../art/beetles { shell_of }
import ../rules/beetle { Beetle }
import ../rules/game { Game }
import ../rules/trail { Trail }
import ./words { road_width }

// At this size, every fourth point is plenty.
fn outline_of(trail: Trail) -> Text {
  var points = ""
  for step in 0..trail.lump.steps by 4 {
    points.add("{trail.points[step].x.round()},{trail.points[step].y.round()} ")
  }

  points + "{trail.tip().x.round()},{trail.tip().y.round()}"
}

pub view RouteMap(game: Game, ghost: Beetle? = none) {
  <svg
    class="route"
    viewBox="-200 -450 {game.night.hall + 400} 900"
    role="img"
    aria-label="A map of your route"
  >
    <rect class="compost" x={game.night.hall} y="-400" width="130" height="800" rx="65"/>
    <polyline points={outline_of(game.trail)} stroke-width={road_width(game)}/>
    <circle class="flower" r="130"/>
    for visitor in game.house.crowd.standing key visitor.ticket {
      <circle class="standing" cx={visitor.nose().x.round()} cy={visitor.nose().y.round()} r="32"/>
    }
    for body in game.house.crowd.fallen key body.visitor.ticket {
      <path
        class="fallen"
        d="M-30 -30L30 30M-30 30L30 -30"
        transform="translate({body.belly.x.round()} {body.belly.y.round()})"
      />
    }
    if ghost?.place(game.trail) is some(place) and game.stage is not :over(_) {
      // It's large enough to show all round the player's dot.
      <path
        class="ghost"
        d="M0 -150L150 0L0 150L-150 0Z"
        transform="translate({place.x.round()} {place.y.round()})"
      />
    }
    if game.race is some(race) and game.stage is not :over(_) {
      for rival in race.rivals key rival.breed {
        place = rival.place(game.trail)
        <circle
          class="rival"
          cx={place.x.round()}
          cy={place.y.round()}
          r="58"
          fill={shell_of(rival.breed)}
        />
      }
    }
    <circle
      class="player"
      cx={game.place().x.round()}
      cy={game.place().y.round()}
      r="78"
      fill={shell_of(:you)}
    />
  </svg>
}
