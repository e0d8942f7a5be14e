// The screen that follows a flood.
import browser
import icons { Icon }
import extra/data_table
import ./canvases
import ./game
import ./isle_picker { IslePicker }
import ./paint/chart
import ./paint/sheet
import ./panels { Accounts }
import ./presses/waits
import ./rules/ledger
import ./words

// The map has twice as many pixels as it needs, so that it's sharp on any screen and when saved.
const map_scale = 2.0

pub view Ending() {
  live fortune = game.reign.hoard.fortune()
  live doors = words.flooded_doors(game.reign)

  <div class="ending">
    <canvas
      id="map"
      key={canvases.wipes}
      width={map_scale * sheet.size}
      height={map_scale * sheet.size}
      role="img"
      aria-label="A map of the gold on {game.isle.title}, with the waterline at {@doors}"
      on.mount={paint_map(element)}
    ></canvas>
    <section class="scroll">
      // The heading takes the focus, so that a late press of Space doesn't start another reign.
      <h1 tabindex="-1" autofocus>{words.epithet(@fortune)}</h1>
      <p id="fate">"In year {game.reign.year} the sea reached {@doors}, and his reign was over."</p>
      <Accounts hoard={game.reign.hoard}/>
      if game.is_best_yet { <p id="record">"Your best yet on {game.isle.title}!"</p> }
      <div class="row">
        <button class="primary" disabled={not waits.is_map_ready} on.click={game.choose(game.isle)}>
          "Reign again"
        </button>
        <button disabled={not waits.is_map_ready} on.click={await save_map()}>
          <Icon name={icons.download}/>"Save the map"
        </button>
      </div>
      <IslePicker is_ready={waits.is_map_ready}/>
      <Ledger/>
    </section>
  </div>
}

view Ledger() {
  live columns = [
    ("year", "Year"), ("poured", "Poured"), ("lost", "Lost"), ("fortune", "Fortune"),
    ("centimeters_sunk", "Sunk"), ("winner", "Balloon"),
  ].map(((field, label)) => data_table.column(field, label, sortable: false, numeric: true))
  live entries = ledger.entries(game.reign.reckonings, game.reign.balloons)
  live table = data_table.table(@entries, entry => "{entry.year}", @columns)

  <data_table.Table table={@table} label="The ledger" cards={false} class="ledger">
    view cell(entry, field) {
      match field {
        "year" => "{entry.year}"
        "poured" => "{entry.poured.with_commas()}"
        "lost" => "{entry.lost.with_commas()}"
        "fortune" => "{entry.fortune.with_commas()}"
        "winner" => if entry.winner is some(owner) {
          "{owner} {entry.lift.with_commas()}"
        } else {
          "–"
        }
        else => "{entry.centimeters_sunk} cm"
      }
    }
  </data_table.Table>
}

fn paint_map(canvas: HTMLCanvasElement) {
  pen = canvas.get_context("2d") else return
  pen.scale(map_scale, map_scale)
  pen.line_cap = :round
  chart.paint(pen, game.isle.title, game.reign)
}

fn save_map() {
  name = "{game.isle.title}, {game.reign.hoard.fortune()} coins.png"
  picture = await document.element("canvas#map").blob("image/png") else return
  Files.download(File([picture], name, type: "image/png"))
}
