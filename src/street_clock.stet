// What time it is on a street, by the clocks of its time zone.
import tzdata
import ../share/slots { Spell }
import ../share/zone_rules { ZoneRules }

// A volunteer's phone may be a little ahead of the server.
const clock_tolerance = 1m

pub fn current_spell(zone: Str, now: Moment) -> Spell {
  clocks = tzdata.load(zone) else panic("a street's time zone is checked before it's saved")
  local = clocks.to_local(now)
  Spell.containing(local.date, local.time)
}

pub fn rules_of(zone: Str) -> ZoneRules {
  ZoneRules {
    tzif: tzdata.tzif(zone) else panic("a street's time zone is checked before it's saved"),
  }
}

pub fn has_ended(spell: Spell, zone: Str, now: Moment) -> Bool {
  spell < current_spell(zone, now + clock_tolerance)
}
