// A reign's accounts, year by year.
import fields
import ./balance { Balloon }
import ./island { centimeter }
import ./reign { Reckoning, Reign }

// `poured`, `lost` and the balloon's `winner` and `lift` are for that year alone, and the rest is
// how things stood at its end.
pub data Entry {
  year: Int,
  poured: Int,
  lost: Int,
  fortune: Int,
  centimeters_sunk: Int,
  winner: Text? = none,
  lift: Int = 0,
}

pub Entry is fields.Fields

pub fn entries(reckonings: [Reckoning], balloons: [Balloon]) -> List<Entry> {
  claim result.size == reckonings.size
  claim if reckonings.last() is some(last) {
    result.sum(entry => entry.lost) == last.lost
      and result.sum(entry => entry.poured) == last.fortune + last.lost
  }

  claim every i, entry in result {
    now = reckonings[i]
    lost_before = if i == 0 { 0 } else { reckonings[i - 1].lost }
    fortune_before = if i == 0 { 0 } else { reckonings[i - 1].fortune }
    entry.year == now.year
      and entry.fortune == now.fortune
      and entry.lost == now.lost - lost_before
      and entry.fortune == fortune_before + entry.poured - entry.lost
      and entry.centimeters_sunk == now.pose.depth / centimeter
  }

  claim every entry in result {
    if entry.winner is some(owner) {
      any won in balloons {
        won.year == entry.year and won.cottage.owner == owner and won.lift == entry.lift
      }
    } else {
      every won in balloons { won.year != entry.year }
    }
  }

  var ledger = List<Entry>(), fortune = 0, lost = 0
  for now in reckonings {
    invariant ledger.sum(entry => entry.lost) == lost
    invariant ledger.sum(entry => entry.poured) == fortune + lost

    won = balloons.first_where(balloon => balloon.year == now.year)
    ledger.push(Entry {
      year: now.year,
      poured: now.fortune + now.lost - fortune - lost,
      lost: now.lost - lost,
      fortune: now.fortune,
      centimeters_sunk: now.pose.depth / centimeter,
      winner: won?.cottage.owner,
      lift: won?.lift else 0,
    })

    (fortune, lost) = (now.fortune, now.lost)
  }

  ledger
}

// An ended reign's ledger has each of its years, and accounts for every coin that was poured.
pub proof fn balances(reign: Reign) {
  require reign.phase == :ended
  claim if entries(reign.reckonings, reign.balloons) returns ledger {
    ledger.size == reign.year
      and ledger.sum(entry => entry.poured) == reign.hoard.poured
      and ledger.sum(entry => entry.lost) == reign.hoard.lost
      and ledger[reign.year - 1].fortune == reign.hoard.heaps.sum()
  }
}
