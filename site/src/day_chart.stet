// The typical day, drawn as a road with one direction's traffic on each side, and its people below.
import ../../share/averaging { SlotAverage }
import ../../share/flow { in_tenths, parts_per_whole }
import ../../share/profile { Profile }
import ../../share/slots { Hours, hour_label, slot_label, slots_per_hour }
import ../../share/traffic { Direction }
import ../../src/composite { TypicalDay }
import ../../src/streets { ListedStreet }
import ./proportions { percent }

pub view DayChart(street: ListedStreet, day: TypicalDay) {
  // Both sides have the same scale, so that they can be compared.
  live scale = scale_for(day.first.slots + day.second.slots)

  <figure class="card chart">
    <Lane street={street} direction={:first} profile={day.first} hours={day.hours} scale={@scale}/>
    <Road hours={day.hours}/>
    <Lane
      street={street}
      direction={:second}
      profile={day.second}
      hours={day.hours}
      scale={@scale}
    />
    <Legend direction={:first}/>
  </figure>
  if day.crossing is some(people) {
    <figure class="card chart">
      <Lane
        street={street}
        direction={:crossing}
        profile={people}
        hours={day.hours}
        scale={scale_for(people.slots)}
      />
      <Road hours={day.hours}/>
      <Legend direction={:crossing}/>
    </figure>
  }
}

// Returns a round number that no bar is taller than.
fn scale_for(slots: [SlotAverage?]) -> Int {
  tallest = (slots.map(slot => slot?.flow.parts() else 0).max() else 0).ceil_div(parts_per_whole)
  step = if tallest <= 100 { 10 } else if tallest <= 400 { 20 } else { 100 }
  max(tallest.ceil_div(step), 1) * step
}

view Lane(street: ListedStreet, direction: Direction, profile: Profile, hours: Hours, scale: Int) {
  live name = street.plan.direction_name(direction)

  <div class="side {direction.name}" role="group" aria-label={@name}>
    <h3>{@name}</h3>
    <div class="lane" class.long={hours.end - hours.start > 6}>
      if profile.busiest is some(hour) {
        <div
          class="busiest"
          style.left="{percent(hour.position, profile.slots.size)}%"
          style.width="{percent(slots_per_hour, profile.slots.size)}%"
        ></div>
      }
      <span class="gridline half">{scale / 2}</span>
      <span class="gridline full">{scale}</span>
      for position, average in profile.slots key position {
        slot = hours.first_slot() + position
        words = "{@name}, {slot_label(slot)}: {describe(average, direction)}"
        <a
          class="slot"
          href="/streets/{street.id}/slots/{slot}"
          aria-label={words}
          data-tip={words}
        >
          <Bar direction={direction} average={average} scale={scale}/>
        </a>
      }
    </div>
  </div>
}

fn describe(slot: SlotAverage?, direction: Direction) -> Text {
  average = slot else return "not counted"
  children = if direction is :crossing {
    " {in_tenths(average.flow.children)} of them children,"
  } else {
    ""
  }

  "{in_tenths(average.flow.parts())} on average,{children} from {average.dates.with_noun("date", "dates")}"
}

view Bar(direction: Direction, average: SlotAverage?, scale: Int) {
  if average is some(known) {
    <span class="bar" class.thin={known.dates == 1}>
      for kind in direction.kinds() {
        <span
          class="{kind.name}"
          style.height="{percent(known.flow.parts_of(kind), scale * parts_per_whole)}%"
        ></span>
      }
    </span>
  } else {
    <span class="hole hatched"></span>
  }
}

// Each hour's name is put at its first slot, and is only shown if its room is wide enough.
view Road(hours: Hours) {
  live length = hours.end - hours.start

  <div class="road" aria-hidden="true">
    for position in 0..@length {
      <div
        class="room"
        style.left="{percent(position, @length)}%"
        style.width="{percent(room_for_name(position, @length), @length)}%"
      >
        <span>{hour_label(hours.start + position)}</span>
      </div>
    }
  </div>
}

// Returns how many hours a name may stretch over. Every second one has two, every fourth has four,
// and so on, so as the road narrows, the names in between go before they can be run into.
fn room_for_name(position: Int, length: Int) -> Int {
  step = [32, 16, 8, 4, 2].first_where(it => position % it == 0) else 1
  min(step, length - position)
}

view Legend(direction: Direction) {
  <figcaption>
    <span class="unit">
      "{if direction is :crossing { "People" } else { "Vehicles" }} per quarter hour"
    </span>
    for kind in direction.kinds() { <span><i class="{kind.name}"></i>{kind.label}</span> }
    <span><i class="{direction.kinds()[0].name} thin"></i>"One date only"</span>
    <span><i class="hatched"></i>"Not counted"</span>
    <span><i class="busiest-key"></i>"Busiest hour"</span>
  </figcaption>
}
