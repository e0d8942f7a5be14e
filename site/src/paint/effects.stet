// Coins that tumble down a slide, and splashes where they're lost. These are only for show.
import browser
import math { pi, tau }
import ../rules/grid { Point }
import ../rules/reign { Events, Reign }
import ./brush { Color, Pen, at, noise, stroke }
import ./camera
import ./gold
import ./hidden
import ./shapes { Area }

const most_at_once = 90

table Kind | seconds: F64 {
  tumble   | 0.35
  splash   | 1.1
}

// `progress` runs from 0 to 1.
type Effect { kind: Kind, from: Point, to: Point, progress: F64 = 0.0 }

pub type Effects { running: List<Effect> = [], seed: Int = 0 }

pub fn Effects.new() -> Effects { Effects {} }

pub fn Effects.add(edit self, reign: Reign, events: Events) {
  for loss in events.losses {
    if not @shows_one_of(loss.coins, 12.0) { continue }
    place =
      camera.project(reign.island.point(loss.plot), 0.0).plus(at(20.0 * noise(-@seed) - 10.0, 0.0))
    @running.push(Effect { kind: :splash, from: place, to: place.plus(at(0.0, 26.0)) })
  }

  for slip in events.slips {
    if not @shows_one_of(slip.coins, 22.0) { continue }
    @running.push(Effect {
      kind: :tumble,
      from: gold.top_of(reign, slip.from),
      to: gold.top_of(reign, slip.to),
    })
  }
}

// There are too many coins to show, so about one in `among` is.
fn Effects.shows_one_of(edit self, coins: Int, among: F64) -> Bool {
  @seed = (@seed + 1) % 10_000
  @running.size < most_at_once and noise(@seed) < F64(coins) / among
}

pub fn Effects.advance(edit self, seconds: F64) {
  for edit effect in @running { effect.progress += seconds / effect.kind.seconds }

  @running.retain(effect => effect.progress < 1.0)
}

pub fn Effects.paint(self, pen: Pen, reign: Reign) {
  for effect in @running {
    place = effect.from.toward(effect.to, effect.progress)
    if hidden.is_at_a_wet_door(reign, Area.around(place, 12.0, 32.0)) { continue }
    spin = effect.from.x + 6.0 * effect.progress
    match effect.kind {
      :tumble =>
        gold.paint_coin(pen, place.plus(at(0.0, -11.0 * (pi * effect.progress).sin())), spin)
      :splash => {
        paint_ring(pen, Color(255.0, 255.0, 255.0), effect.from, 22.0, effect.progress)
        pen.global_alpha = 1.0 - effect.progress
        gold.paint_coin(pen, place, spin)
        pen.global_alpha = 1.0
      }
    }
  }
}

// A ring on the water, which spreads to `radius` as it fades.
pub fn paint_ring(pen: Pen, color: Color, middle: Point, radius: F64, progress: F64) {
  pen.begin_path()
  pen.ellipse(middle.x, middle.y, radius * progress, 0.6 * radius * progress, 0, 0, tau)
  stroke(pen, color.css(opacity: 1.0 - progress), radius / 12.0)
}
