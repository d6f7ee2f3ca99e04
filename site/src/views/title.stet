// The first screen, where a night is chosen.
import icons { Icon }
import ../kept_courses
import ../play
import ../rules/night { Night }
import ../saved
import ./logo { Logo }
import ./words { race_time }

pub view Title() {
  live tonight = saved.album.latest_night()

  <div class="title">
    <header>
      <h1><Logo/></h1>
      <p>"Be the smell. Flatten the queue. Then race a beetle home along the trail you left."</p>
    </header>
    <footer>
      <button class="primary" autofocus on.click={play.begin(@tonight)}>
        "Start night {@tonight.number()}"
      </button>
      <nav aria-label="Nights">
        for night in Night.all {
          <div role="group" aria-label="Night {night.number()}">
            <NightButton night={night}/>
            if kept_courses.record_time(night) is some(record) {
              <button class="rematch" on.click={play.race_kept(night)}>
                "Rematch " <small>"Record {race_time(record)}"</small>
              </button>
            }
          </div>
        }
      </nav>
    </footer>
  </div>
}

view NightButton(night: Night) {
  live best = saved.album.best(night)
  live is_open = saved.album.is_open(night)
  live rosettes = [@best.got_home, @best.won, @best.met_quota]

  <button class="night" disabled={not @is_open} on.click={play.begin(night)}>
    <b>"{night.number()}. {night.title}"</b>
    if @is_open {
      <span>
        <span role="img" aria-label="{@rosettes.count(it => it)} of 3 rosettes">
          for i, is_won in @rosettes key i { <Rosette is_won={is_won}/> }
        </span>
        if @best.got_home { {@best.score.with_commas()} }
      </span>
    } else {
      <span><Icon name={icons.lock}/></span>
    }
  </button>
}

pub view Rosette(is_won: Bool) {
  <span class="rosette" class.won={is_won}><Icon name={icons.award}/></span>
}
