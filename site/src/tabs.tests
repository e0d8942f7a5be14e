// Helpers for the page tests.
import test_tabs { BoundingBox, BrowserTab, becomes_true, css, open_blank_tab, wait }
import ./rules/isles { Isle }
import ./rules/players { Holds, Victim, is_held_at, play_out, ticks_per_move }
import ./rules/reign { Reign }

// Opens the game at four frames a second, which is as slow as it can go and still keep time.
// It returns a quarter of a second into the game.
pub fn open_game() -> BrowserTab {
  tab = open_blank_tab()
  tab.set_frame_rate(4)
  tab.visit("/")
  wait(250ms)
  tab
}

// Opens the game on an isle, before that isle's first tick.
pub fn open_isle(isle: Isle) -> BrowserTab {
  tab = open_game()
  choose_isle(tab, isle)
  tab
}

// Opens the rules, and clicks an isle. During a reign, that brings up the question.
pub fn choose_isle(tab: BrowserTab, isle: Isle) {
  tab.click(if tab.is_visible("Pause") { "Pause" } else { "Rules & isles" })
  tab.click(css("#isle-{isle.name}"))
}

// Gives up this reign for a new one, and returns before that one's first tick.
pub fn give_up_for(tab: BrowserTab, isle: Isle) {
  choose_isle(tab, isle)
  wait(1s)
  tab.click("Give it up")
}

// A small scene is much quicker to paint, so long stretches are played in a tiny window.
pub fn shrink(tab: BrowserTab) { tab.resize(110, 80) }

// A tab opens at this size, in which the scene has one pixel to each of its units.
pub fn restore_size(tab: BrowserTab) { tab.resize(1280, 800) }

pub fn pour_for(tab: BrowserTab, time: Duration) {
  tab.key_down("space")
  wait(time)
  tab.key_up("space")
}

// The selector of whatever takes presses at the moment.
pub fn front(tab: BrowserTab) -> Text {
  ["[role=alertdialog]", "dialog"].first_where(it => tab.is_visible(css(it))) else "main"
}

pub type Pointer = finger | mouse

// Presses the middle of this part of the window, whatever is there by now.
pub fn press_on(tab: BrowserTab, part: BoundingBox, pointer: Pointer) {
  target = css(front(tab))
  box = tab.bounding_box(target)
  (x, y) = (part.x + part.width / 2.0 - box.x, part.y + part.height / 2.0 - box.y)
  match pointer {
    :finger => tab.finger_down(target, x, y)
    :mouse => {
      tab.point_at(target, x, y)
      tab.pointer_down()
    }
  }
}

pub fn lift(tab: BrowserTab, pointer: Pointer) {
  match pointer {
    :finger => tab.finger_up()
    :mouse => tab.pointer_up()
  }
}

pub fn tap_on(tab: BrowserTab, part: BoundingBox, pointer: Pointer = :finger) {
  press_on(tab, part, pointer)
  lift(tab, pointer)
}

// The fortune, the coins lost and the coins poured.
pub fn accounts(tab: BrowserTab) -> List<Text> { tab.texts(css(".accounts dd")) }

pub data Coins { fortune: Int, lost: Int, poured: Int }

// The accounts, as numbers.
pub fn coins(tab: BrowserTab) -> Coins {
  [fortune, lost, poured] = accounts(tab).map(number) else panic("the accounts have three lines")
  Coins { fortune, lost, poured }
}

pub fn number(text: Text) -> Int { text.replace(",", "").to_int() else panic("not a number") }

pub fn text_of(tab: BrowserTab, selector: Str) -> Text { tab.texts(css(selector)).join("|") }

// Holds the chute open until the final map shows.
pub fn flood(tab: BrowserTab) {
  tab.key_down("space")
  expect becomes_true(60s, () => tab.is_visible(css("#map")))
  tab.key_up("space")
}

// Plays a newly opened game until this cottage floods. It makes the same moves on the rules alone,
// and returns that reign, which says what the page should show.
pub fn flood_door(tab: BrowserTab, victim: Victim) -> Reign {
  play_to_flood(tab, victim.isle, () => victim.play_out(is_held => make_move(tab, is_held)))
}

// The same, for a player who holds the chute open from the first tick.
pub fn flood_isle(tab: BrowserTab, isle: Isle) -> Reign {
  play_to_flood(tab, isle, () => {
    tab.key_down("space")
    expect becomes_true(60s, () => tab.is_visible(css(".door-flooded")))
    tab.key_up("space")
    play_out(isle, :greedy)
  })
}

// Plays the ticks from `from` to `to` on the page, as `play_holds` does on the rules.
pub fn play_on_page(tab: BrowserTab, holds: Holds, from: Int, to: Int) {
  require from % ticks_per_move == 0 and to % ticks_per_move == 0
  require every (down, up) in holds { down % ticks_per_move == 0 and up % ticks_per_move == 0 }

  shrink(tab)
  for tick in from..to by ticks_per_move { make_move(tab, is_held_at(holds, tick)) }

  restore_size(tab)
}

fn make_move(tab: BrowserTab, is_held: Bool) {
  if is_held { pour_for(tab, 500ms) } else { wait(500ms) }
}

fn play_to_flood(tab: BrowserTab, isle: Isle, play: fn() -> Reign) -> Reign {
  choose_isle(tab, isle)
  shrink(tab)
  reign = play()
  restore_size(tab)
  wait(250ms)

  hoard = reign.hoard
  expect accounts(tab)
    == [hoard.fortune(), hoard.lost, hoard.poured].map(coins => coins.with_commas())
  reign
}

// Windows of every shape, from what a small phone leaves under its browser's bars up to a desktop.
pub fn window_sizes() -> List<(Int, Int)> {
  widths = [320, 360, 375, 412, 480, 544, 568, 667, 768, 896, 900, 1024, 1120, 1280, 1600, 1920]
  heights = [320, 375, 450, 544, 553, 600, 667, 720, 768, 800, 896, 1024, 1080]
  sizes = widths.flat_map(width => heights.map(height => (width, height)))

  // Those bars leave a phone that's on its side shorter still.
  short =
    [640, 740, 800, 1920].flat_map(width => [270, 280, 300, 319].map(height => (width, height)))
  sizes.filter(((width, height)) => max(width, height) > 544) + short
}

// Everything that lies over the sea during a reign.
const panels = [
  "h1", ".tools", ".demand", ".accounts", ".bargain", ".level", ".lever", ".take-back", ".news p",
]

pub fn panel_boxes(tab: BrowserTab, except: [Text] = []) -> List<BoundingBox> {
  tab.bounding_boxes(css(panels.filter(panel => not except.has(panel)).join(", ")))
}

pub fn fits(box: BoundingBox, width: Int, height: Int) -> Bool {
  0.0 <= box.x <= F64(width) - box.width and 0.0 <= box.y <= F64(height) - box.height
}
