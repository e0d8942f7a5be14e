// The figures that are shown during a reign.
import ./game
import ./rules/grid { Point }
import ./rules/hoard { Hoard }
import ./rules/island { centimeter }
import ./rules/reign { deposit_for, year_ticks }
import ./words

pub view Demand() {
  live deposit = deposit_for(game.reign.year)
  live is_paid = game.reign.phase == :feasting
  live owed = if @is_paid { 0 } else { game.reign.owed() }
  live is_timed = game.reign.phase is :waiting | :collecting

  <section class="scroll demand" aria-label="This year">
    <h2>"Year {game.reign.year} " <small>{words.tax(game.reign.year)}</small></h2>
    <p id="owed"><b>{@owed.with_commas()}</b> " {words.still_owed(@owed, @deposit)}"</p>
    <Bar class="paid" part={@deposit - @owed} whole={@deposit}/>
    <p id="time">{words.time_left(game.reign)}</p>
    <Bar class="time" part={if @is_timed { game.reign.ticks_left } else { 0 }} whole={year_ticks}/>
  </section>
}

// The gain is outside the status, so that a screen reader doesn't call out every coin.
pub view Offer() {
  <section class="bargain" class.won={game.reign.has_won()} aria-label="This year’s bargain">
    <p id="offer" role="status">{words.bargain_news(game.reign)}</p>
    if game.reign.open_bargain() is some(offered) {
      gain = max(0, offered.gain(game.reign.island.plots, game.reign.hoard.heaps))
      <p>
        <span id="gain"><b>{gain.with_commas()}</b> " of {offered.price.with_commas()}"</span>
        <small>" for a balloon"</small>
      </p>
      <Bar class="gained" part={gain} whole={offered.price}/>
    }
  </section>
}

view Bar(part: Int, whole: Int, ...div) {
  <div class="bar" ...><div style.width="{100.0 * F64(max(0, part)) / F64(whole)}%"></div></div>
}

pub view Accounts(hoard: Hoard) {
  <dl class="accounts">
    <div class="fortune"><dt>"Fortune"</dt><dd>{hoard.fortune().with_commas()}</dd></div>
    <div><dt>"Lost at sea"</dt><dd>{hoard.lost.with_commas()}</dd></div>
    <div><dt>"Poured"</dt><dd>{hoard.poured.with_commas()}</dd></div>
  </dl>
}

// A spirit level, whose bubble floats to the island's high side.
pub view Level() {
  live pose = game.reign.pose
  live uphill = Point { x: -F64(@pose.east), y: -F64(@pose.south) / 3.0.sqrt() }
  live bubble = Point.at_bearing(@uphill.bearing(), 20.0 * (@uphill.length() / 50_000.0).tanh())
  live lean = if @bubble.length() < 2.0 {
    "level"
  } else {
    "leaning {words.direction(@uphill.times(-1.0))}"
  }

  <section class="level" aria-label="Balance">
    <svg viewBox="-32 -32 64 64" aria-hidden="true">
      <circle r="29" fill="#0c3c58" stroke="#dba63c" stroke-width="4"/>
      <path d="M-27 0H27M0 -27V27" stroke="#ffffff40"/>
      <circle r="9.5" fill="none" stroke="#ffffff90"/>
      <circle id="bubble" cx={@bubble.x} cy={@bubble.y} r="7" fill="#b8f2e0"/>
    </svg>
    <div>
      <p id="pose"><b>"Sunk {@pose.depth / centimeter} cm, {@lean}"</b></p>
      <p id="advice">{words.advice(game.reign)}</p>
    </div>
  </section>
}

pub view News() {
  live usual = words.news(game.reign)
  live news = if game.has_just_taken_back { words.came_back(game.reign) } else { @usual }

  <div class="news" role="status">
    if not @news.is_empty() {
      <p key={@news} class="news-{game.reign.phase.name}" class.calm={@usual.is_empty()}>{@news}</p>
    }
  </div>
}
