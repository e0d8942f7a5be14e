// What's kept in the browser between visits.
import json { Json }
import storage
import ./rules/isles { Isle }

// The largest fortune on each isle, by the isle's name.
data Records { fortunes: Map<Text, Int> = Map() }
Records is Json

live records = storage.slot("records", Records {})

pub fn best_fortune(isle: Isle) -> Int { @records.value.fortunes.get(isle.name) else 0 }

pub fn record(isle: Isle, fortune: Int) {
  @records.change(it => it.fortunes[isle.name] = max(fortune, it.fortunes.get(isle.name) else 0))
}

live muted = storage.slot("muted", false)
pub live is_muted = @muted.value

pub fn toggle_sound() { @muted.set(not @is_muted) }
