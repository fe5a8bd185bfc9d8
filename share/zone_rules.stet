// A time zone as the server knows it. A device's own idea of the zone may be out of date.
import zone
import ./slots { Spell }

// `tzif` has all of the zone's clock changes, so a page that has it needs no signal to tell the
// time, however long it stays open and however old its taps are.
pub data ZoneRules { tzif: List<u8> }

pub fn ZoneRules.spell_at(self, moment: Moment) -> Spell {
  clocks = zone.parse_tzif(@tzif) else panic("the server only sends a zone that it can load")
  local = clocks.to_local(moment)
  Spell.containing(local.date, local.time)
}
