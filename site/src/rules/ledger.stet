// A reign's accounts, year by year.
import fields
import ./island { centimeter }
import ./reign { Reckoning }

// `poured` and `lost` are for that year alone, and the rest is how things stood at its end.
pub data Entry { year: Int, poured: Int, lost: Int, fortune: Int, centimeters_sunk: Int }
pub Entry is fields.Fields

pub fn entries(reckonings: [Reckoning]) -> List<Entry> {
  claim result.size == reckonings.size
  claim if reckonings.last() is some(last) {
    result.sum(entry => entry.lost) == last.lost
      and result.sum(entry => entry.poured) == last.fortune + last.lost
  }

  var ledger = List<Entry>(), fortune = 0, lost = 0
  for now in reckonings {
    ledger.push(Entry {
      year: now.year,
      poured: now.fortune + now.lost - fortune - lost,
      lost: now.lost - lost,
      fortune: now.fortune,
      centimeters_sunk: now.pose.depth / centimeter,
    })

    (fortune, lost) = (now.fortune, now.lost)
  }

  ledger
}
