// Paints one frame of the game.
import ../rules/island { Island }
import ../rules/reign { Reign }
import ./brush { Pen }
import ./land
import ./sea

// What can be worked out once for an island.
pub type Scene { colors: List<Text> }

pub fn Scene.new(island: Island) -> Scene { Scene { colors: land.colors(island) } }

pub fn Scene.paint(self, pen: Pen, reign: Reign, seconds: F64) {
  land.paint(pen, reign.island, reign.pose, @colors, seconds)
  sea.paint_behind(pen, seconds)
}
