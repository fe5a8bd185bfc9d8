// A street's first screen, which has its typical weekday.
import ../../src/streets
import ../../src/turns
import ../../src/typical_day
import ./day_chart { DayChart }
import ./findings { Findings }
import ./needs_list { NeedsList }
import ./street_layout { StreetLayout }

view DayScreen(id: Text) at "/streets/{id}" in StreetLayout {
  live street = await Server.streets.one(id)
  live day = await Server.typical_day.of_street(id)
  live coming = await Server.turns.coming(id)

  <DayChart street={@street} day={@day}/>
  <div class="cards">
    <Findings name="Both directions" profile={@day.both} hours={@day.hours}/>
    <Findings name={@street.plan.first_direction} profile={@day.first} hours={@day.hours}/>
    <Findings name={@street.plan.second_direction} profile={@day.second} hours={@day.hours}/>
  </div>
  <NeedsList street={@street} day={@day} coming={@coming}/>
}
