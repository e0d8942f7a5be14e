// What holds the chute open, and what shuts it.
import random
import test_tabs { BrowserTab, css, open_tab, role, wait }
import ../tabs { accounts, open_game, text_of }

with test_tabs

fn looks_held(tab: BrowserTab) -> Bool { tab.attribute("Hold to pour", "aria-pressed") == "true" }

test "the chute stays open until both the key and the pointer let go" {
  tab = open_tab("/")
  tab.key_down("space")
  tab.hover("Hold to pour")
  tab.pointer_down()
  tab.key_up("space")
  expect looks_held(tab)
  tab.point_at("Hold to pour", -300.0, -300.0)
  tab.pointer_up()
  expect not looks_held(tab)
}

test "an interrupted touch shuts the chute" {
  tab = open_tab("/")
  tab.finger_down(css("#scene"), 300.0, 300.0)
  expect looks_held(tab)
  tab.cancel_touch()
  expect not looks_held(tab)
}

test "Enter holds the button down while it has the focus" {
  tab = open_game()
  tab.focus("Hold to pour")
  tab.key_down("enter")
  expect looks_held(tab)
  tab.key_up("enter")
  expect not looks_held(tab)
}

test "pausing stops the clock and shuts the chute, even if the key is let go meanwhile" {
  tab = open_game()
  tab.key_down("space")
  wait(1s)
  tab.press("p")
  tab.key_repeat("space")
  tab.key_up("space")
  wait(3s)
  expect tab.is_visible(role(:dialog, "Paused"))
  tab.press(each("p", "escape"))
  wait(1s)
  expect accounts(tab) == ["300", "0", "300"] and text_of(tab, "#time") == "13 seconds left"
}

test "a key that has been repeating pours nothing after it's let go" {
  tab = open_game()
  tab.key_down("space")
  wait(1s)
  tab.key_repeat("space")
  tab.key_up("space")
  wait(1s)
  expect accounts(tab) == ["300", "0", "300"]
}

test "a second press on an open chute pours nothing after both are let go" {
  tab = open_game()
  tab.hover("Hold to pour")
  tab.pointer_down()
  wait(1s)
  tab.tap("Hold to pour")
  tab.pointer_up()
  wait(1s)
  expect accounts(tab) == ["300", "0", "300"]
}

type Holder = space | enter | mouse | finger
type Move = press(Holder) | release(Holder) | release_all

const moves = Holder.all.flat_map(holder => [Move.press(holder), :release(holder), :release_all])

test "the chute pours while anything holds it, and once for a tap between ticks" {
  set_time_limit(120s)
  var dice = random.new(each(0..12))
  tab = open_game()

  // Tab three times to the button, where Enter works too.
  for _ in 0..3 { tab.press("tab") }
  tab.hover("Hold to pour")

  // Each round's moves are made between two ticks. Six rounds can't pay the first deposit.
  var holders = List<Holder>(), poured = 0
  for _ in 0..6 {
    first = Move.press(Holder.all[dice.below(Holder.all.size)])
    var has_opened = false
    for move in [first] + List.filled_by(dice.below(4), _ => moves[dice.below(moves.size)]) {
      if move is :press(holder) {
        has_opened = has_opened or holders.is_empty()
        press_with(tab, holder, holders.has(holder))
        holders.push_unique(holder)
      } else {
        released = holders.filter(holder => move == :release_all or move == :release(holder))
        for holder in released { release_with(tab, holder) }
        holders.retain(holder => not released.has(holder))
      }
    }

    // Half a second is fifteen ticks, of ten coins each.
    wait(500ms)
    poured += if not holders.is_empty() { 150 } else if has_opened { 10 } else { 0 }
    expect accounts(tab)[2] == "{poured}"
  }
}

// A key that's already down repeats.
fn press_with(tab: BrowserTab, holder: Holder, is_down: Bool) {
  match holder {
    :space | :enter => if is_down { tab.key_repeat(holder.name) } else { tab.key_down(holder.name) }
    :mouse => if not is_down { tab.pointer_down() }
    :finger => if not is_down { tab.finger_down("Hold to pour", 60.0, 60.0) }
  }
}

fn release_with(tab: BrowserTab, holder: Holder) {
  match holder {
    :space | :enter => tab.key_up(holder.name)
    :mouse => tab.pointer_up()
    :finger => tab.finger_up()
  }
}
