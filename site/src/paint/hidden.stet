// What gold may stand in front of, but not hide: the waterline, and a flooded door. They show
// through it, and the line is dashed there, as a hidden edge is in a drawing.
import browser
import ../rules/doors
import ../rules/grid { Point }
import ../rules/reign { Reign }
import ../rules/shore
import ./brush { Pen, outline, placed, stroke }
import ./camera
import ./cottage
import ./gold { Stack }
import ./shapes { Area, Segment }

// The coins can still be made out under both of these.
const foam = "rgba(255, 255, 255, 0.45)"
const ink = "rgba(10, 58, 140, 0.75)"
const foam_width = 8.0
const dash_spacing = 13.0

// A door's area takes in the line on both its sides.
type WetDoor { step: Point, facing: F64, area: Area, is_by_gold: Bool = false }

// Each segment of the line is kept with its area, since that's compared with every heap's.
pub type Hidden { line: List<(Segment, Area)>, doors: List<WetDoor>, lean: F64 }

pub fn Hidden.new(reign: Reign) -> Hidden {
  claim last shore.waterline(_, sea) returned _ and sea == reign.pose

  line = camera.project_shore(reign.island, reign.pose).map(it => (it, it.area(foam_width)))
  Hidden { line, doors: wet_doors(reign), lean: camera.lean(reign.pose) }
}

fn wet_doors(reign: Reign) -> List<WetDoor> {
  doors.flooded(reign).map(home => {
    step = camera.doorstep(reign, home)
    WetDoor { step, facing: home.facing, area: Area.around(step, 56.0, 56.0) }
  })
}

// Whether something in this area would be in front of a flooded door, or of the line at it.
pub fn is_at_a_wet_door(reign: Reign, area: Area) -> Bool {
  wet_doors(reign).any(door => not door.area.misses(area))
}

fn Hidden.line_in(self, area: Area) -> List<Segment> {
  @line.filter(((_, covered)) => not covered.misses(area)).map(((segment, _)) => segment)
}

// Paints on these stacks alone, so that a tree or a cottage in front of them can still cover it.
pub fn Hidden.show_through(edit self, pen: Pen, stacks: [Stack]) {
  heap = gold.area_of(stacks)
  line = @line_in(heap)
  if line.is_empty() and @doors.all(door => door.area.misses(heap)) { return }

  pen.save()
  pen.begin_path()
  for stack in stacks { stack.trace(pen) }
  pen.clip()

  pen.begin_path()
  for it in line { outline(pen, [it.from, it.to]) }
  stroke(pen, foam, foam_width)

  for edit door in @doors {
    if door.area.misses(heap) { continue }
    door.is_by_gold = true
    placed(pen, door.step, @lean, () => cottage.paint_hidden_door(pen, door.facing))
  }

  paint_dashes(pen, line)
  pen.restore()
}

// Between the gold, the cottage and its owner, only scraps of line may be left at a flooded step.
// So there the dashes go over all three.
pub fn Hidden.mark_steps(self, pen: Pen) {
  for door in @doors {
    if not door.is_by_gold { continue }
    paint_dashes(pen, @line_in(door.area))
  }
}

fn paint_dashes(pen: Pen, line: [Segment]) {
  pen.begin_path()
  for it in line {
    count = (it.from.distance_to(it.to) / dash_spacing).round().to_int_clamped(low: 1)
    for dash in 0..count {
      shares = [0.18, 0.82].map(part => (F64(dash) + part) / F64(count))
      outline(pen, shares.map(share => it.from.toward(it.to, share)))
    }
  }

  pen.line_cap = :butt
  stroke(pen, ink, 3.4)
  pen.line_cap = :round
}
