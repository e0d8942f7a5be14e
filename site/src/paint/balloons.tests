import test_tabs { BoundingBox, BrowserTab, css, wait }
import ../readback { in_scene, is_violet, scene_at }
import ../rules/isles { Isle }
import ../rules/players { fisher_wins, play_holds, play_out, play_toward, seconds, three_balloons }
import ../tabs { fits, give_up_for, open_isle, panel_boxes, play_on_page }

fn step_of(reign: Reign, cottage: Cottage) -> Point {
  in_scene(reign.island.point(cottage.door), reign.margin(cottage))
}

test "each balloon floats by its own cottage, clear of every door and of the other balloons" {
  isle = Isle.all[each(0..Isle.all.size)]
  reign = if each(true, false) {
    play_out(isle, :gambling)
  } else {
    play_toward(isle, 30.0 * F64(each(0..12)), 70.0, _ => {})
  }

  all = reign.island.cottages.flat_map(cottage => places(reign, cottage))
  expect all.size == reign.balloons.size
  for cottage in reign.island.cottages {
    step = step_of(reign, cottage)
    expect places(reign, cottage).all(middle => middle.distance_to(step) < 175.0)
    expect all.all(middle => middle.distance_to(step.plus(at(0.0, -8.0))) > 40.0)
  }

  expect all.all(middle => all.count(other => other.distance_to(middle) < 27.0) == 1)
}

// Whether there's a balloon at each of these steps from a cottage's door.
fn seen(tab: BrowserTab, reign: Reign, cottage: Int, steps: [Point]) -> List<Bool> {
  door = step_of(reign, reign.island.cottages[cottage])
  steps.map(step => is_violet(scene_at(tab, door.x + step.x, door.y + step.y)))
}

test "the Fisher's one balloon is drawn, and a new reign has none" with test_tabs {
  set_time_limit(120s)
  tab = open_isle(:holm)
  play_on_page(tab, fisher_wins, 0, seconds(19))
  wait(250ms)
  over_roof = [at(-10.0, -108.0), at(18.0, -96.0)]
  expect seen(tab, play_holds(:holm, fisher_wins, seconds(19)), 2, over_roof) == [true, false]

  give_up_for(tab, :holm)
  wait(1s)
  expect seen(tab, Reign(Isle.holm.island()), 2, over_roof) == [false, false]

  // Nor is the Fisher's field tinted.
  expect scene_at(tab, 540.0, 560.0).b < 110
}

test "the Brewer's two balloons and the Tinker's one are in view, on a phone too" with test_tabs {
  set_time_limit(240s)
  tab = open_isle(:ridge)
  play_on_page(tab, three_balloons, 0, seconds(51))
  wait(250ms)
  reign = play_holds(:ridge, three_balloons, seconds(51))
  expect seen(tab, reign, 2, [at(10.0, -108.0), at(38.0, -96.0)]) == [true, false]
  expect seen(tab, reign, 3, [at(86.0, -62.0), at(100.0, -35.0), at(100.0, -89.0)])
    == [true, true, false]

  for (width, height) in [
    (320, 553), (375, 667), (640, 270), (667, 375), (768, 1024), (1280, 800),
  ] {
    tab.resize(width, height)
    scene = tab.bounding_box(css("#scene"))
    covers = panel_boxes(tab) + tab.bounding_boxes(css(".door"))
    for middle in reign.island.cottages.flat_map(cottage => places(reign, cottage)) {
      corner = middle.minus(at(10.0, 10.0)).times(scene.width / 1100.0)
      across = 20.0 * scene.width / 1100.0
      box = BoundingBox {
        x: scene.x + corner.x,
        y: scene.y + corner.y,
        width: across,
        height: across,
      }

      expect fits(box, width, height) and not covers.any(cover => cover.overlaps(box))
    }
  }
}
