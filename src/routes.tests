// Takes drawn steps on both the server and a plain list, and compares what a neighbor then sees.
import calls { Edit, Seen }
import server/scenarios { TestClient, kill, start }
import ../share/slots { Hours, Spell }
import ../share/standing { Scope }
import ../share/street_plan { Crossing, StreetPlan }
import ../share/traffic { Direction, People, Reading, Reason, Tally }
import ./account { joined, signed_in }
import ./composite { stitch }
import ./counts { Sheet }
import ./main { play }
import ./people { id_of }
import ./scenes/fixtures { add_street, elm_plan, february, oak_plan, with_elm }
import ./set_aside { Batch, DoubtfulCount, UnusualDate }
import ./state { Count }
import ./streets

// The ranges are narrow, so that steps often meet. February 6 is a Saturday, and the slots are on
// either side of 8:00, which is where a street's hours may end.
type Day = Int where 4 <= it <= 6
type NearbySlot = Int where 31 <= it <= 32
type Either = Int where 0 <= it <= 1

data Outing { street: Either, counter: Either, day: Day, slot: NearbySlot, direction: Direction }

// A u8 picks one of the counts that have been saved.
type Step =
  | save(Outing, Tally)
  | correct(u8, Tally)
  | correct_nothing(u8)
  | delete(u8)
  | toggle_count(u8)
  | toggle_date(Day)
  | set_account_aside(counter: Either, reason: Either)
  | restore_account(counter: Either, reason: Either)
  | toggle_hours(Either)
  | toggle_crossing(Either)
  | restart

type Outings = [(Outing, Tally); 4]
type Steps = List<Step> where it.size <= 12

data ModelStreet { id: Text, plan: StreetPlan }
data ModelCount { id: Text, counter: Either, count: Count }

data Model {
  organizer: TestClient,
  counters: List<TestClient>,
  streets: List<ModelStreet>,
  counts: List<ModelCount> = [],
  parades: List<Day> = [],
}

const counter_names: [Str] = ["ann", "bo"]
const reasons: List<Reason> = ["A typo", "Made up"]

fn Model.new() -> Model {
  (organizer, elm) = with_elm()
  plan = StreetPlan { ..oak_plan(), crossing: Crossing {} }
  oak = add_street(organizer, plan)
  Model {
    organizer,
    counters: counter_names.map(name => joined(name)),
    streets: [ModelStreet { id: elm, plan: elm_plan() }, ModelStreet { id: oak, plan }],
  }
}

fn reading_of(count: Count) -> Reading {
  Reading { tally: count.tally, people: count.people, note: count.note }
}

// At the crossing, two of the drawn numbers stand for people.
fn reading_for(direction: Direction, tally: Tally, note: Str) -> Reading {
  if direction is not :crossing { return Reading { tally, note } }
  Reading { tally: none, people: People { adults: tally.cars, children: tally.trucks }, note }
}

fn Model.pick(self, choice: u8) -> Size? {
  if @counts.is_empty() { none } else { Int(choice) % @counts.size }
}

fn Model.save(edit self, outing: Outing, tally: Tally) {
  Outing { street, counter, day, slot, direction } = outing
  (street_id, spell) = (copy @streets[street].id, Spell { date: february(day), slot })
  reading = reading_for(direction, tally, "Dry")
  sheet = Sheet {
    spell,
    first: if direction is :first { tally } else { none },
    second: if direction is :second { tally } else { none },
    crossing: reading.people,
    note: "Dry",
  }

  is_repeat = @counts.any(
    it => it.counter == counter
      and (it.count.street_id, it.count.spell, it.count.direction) == (street_id, spell, direction)
  )
  is_refused = is_repeat or (direction is :crossing and @streets[street].plan.crossing is none)
  reply = @counters[counter].post_call(Server.counts.add(street_id, sheet))
  expect reply.status() == if is_refused { 400 } else { 200 }
  if is_refused { return }

  listed = @organizer.send(Server.counts.on_street(street_id))
  id = listed.first_where(row => not @counts.any(it => it.id == row.id))?.id
    else panic("the new count isn't listed")
  count = Count {
    street_id,
    counter_id: "",
    spell,
    direction,
    tally: reading.tally,
    people: reading.people,
    note: "Dry",
  }

  @counts.push(ModelCount { id, counter, count })
}

fn Model.is_set_aside(self, count: Count) -> Bool {
  count.set_aside_for is not none or @parades.any(it => it == count.spell.date.day)
}

fn Model.correct(edit self, at: Size, reading: Reading) {
  ModelCount { id, counter, count } = copy @counts[at]
  var earlier: List<Reading> = copy count.earlier
  if @is_set_aside(count) and reading != reading_of(count) { earlier.push(reading_of(count)) }
  correcting = Server.counts.correct(id, Edit.of(reading_of(count), reading))
  expect @counters[counter].post_call(correcting).status()
    == if earlier.size > 3 { 400 } else { 200 }
  if earlier.size > 3 { return }
  @counts[at].count = Count {
    ..count,
    tally: reading.tally,
    people: reading.people,
    note: reading.note,
    earlier,
  }
}

// Returns how many counts it changed.
fn Model.mark_all(edit self, counter: Either, from: Reason?, to: Reason?) -> Int {
  var changed = 0
  for edit saved in @counts {
    if saved.counter != counter or saved.count.set_aside_for != from { continue }
    saved.count.set_aside_for = to
    changed += 1
  }

  changed
}

fn Model.take_step(edit self, step: Step) {
  match step {
    :save(outing, tally) => @save(outing, tally)
    :correct(choice, tally) => {
      at = @pick(choice) else return
      @correct(at, reading_for(@counts[at].count.direction, tally, "Corrected"))
    }
    :correct_nothing(choice) => {
      at = @pick(choice) else return
      @correct(at, reading_of(@counts[at].count))
    }
    :delete(choice) => {
      at = @pick(choice) else return
      ModelCount { id, counter, count } = copy @counts[at]
      must_stay = @is_set_aside(count)
      reply = @counters[counter].post_call(Server.counts.delete(id, Seen.of(reading_of(count))))
      expect reply.status() == if must_stay { 400 } else { 200 }
      if not must_stay { _ = @counts.remove(at) }
    }
    :toggle_count(choice) => {
      at = @pick(choice) else return
      ModelCount { id, count, .. } = copy @counts[at]
      if count.set_aside_for is some(reason) {
        doubtful = DoubtfulCount { reading: reading_of(count), reason }
        @organizer.send(Server.set_aside.restore_count(id, Seen.of(doubtful)))
        @counts[at].count.set_aside_for = none
      } else {
        @organizer.send(Server.set_aside.add_count(id, Seen.of(reading_of(count)), "A typo"))
        @counts[at].count.set_aside_for = "A typo"
      }
    }
    :toggle_date(day) => if @parades.has(day) {
      parade = UnusualDate { date: february(day), reason: "Parade" }
      @organizer.send(Server.set_aside.restore_date(Seen.of(parade)))
      @parades.retain(it => it != day)
    } else {
      @organizer.send(Server.set_aside.add_date(february(day), "Parade"))
      @parades.push(day)
    }
    :set_account_aside(counter, reason) => {
      id = id_of(@organizer, counter_names[counter])
      changed = @mark_all(counter, none, reasons[reason])
      @organizer.send(Server.people.set_disabled(id, true))
      expect @organizer.send(Server.set_aside.of_account(id)).remaining == changed
      @organizer.send(Server.set_aside.add_account(id, Seen.of(changed), reasons[reason]))
      @organizer.send(Server.people.set_disabled(id, false))
      @counters[counter] = signed_in(counter_names[counter])
    }
    :restore_account(counter, reason) => {
      id = id_of(@organizer, counter_names[counter])
      batch = Batch { reason: reasons[reason], counts: @mark_all(counter, reasons[reason], none) }
      expect @organizer.send(Server.set_aside.of_account(id)).batches.has(batch)
        == (batch.counts > 0)
      @organizer.send(Server.set_aside.restore_account(id, Seen.of(batch)))
    }
    :toggle_hours(street) => {
      ModelStreet { id, plan } = copy @streets[street]
      @streets[street].plan.hours = Hours { start: 7, end: if plan.hours.end == 9 { 8 } else { 9 } }
      _ = @organizer.send(Server.streets.change(id, Edit.of(plan, @streets[street].plan)))
    }
    :toggle_crossing(street) => {
      ModelStreet { id, plan } = copy @streets[street]
      toggled = StreetPlan {
        ..plan,
        crossing: if plan.crossing is none { Crossing {} } else { none },
      }

      has_any = @counts.any(it => it.count.street_id == id and it.count.people is not none)
      reply = @organizer.post_call(Server.streets.change(id, Edit.of(plan, toggled)))
      expect reply.status() == if has_any { 400 } else { 200 }
      if not has_any { @streets[street].plan = toggled }
    }
    :restart => {
      kill()
      start([])
    }
  }
}

// composite.tests has a plain version of `stitch`, so this only asks what the server gives it.
fn Model.expect_street(self, street: ModelStreet) {
  (reader, own) = (@counters[0], @counts.filter(it => it.count.street_id == street.id))
  listed = reader.send(Server.counts.on_street(street.id))
  latest_first = own.sorted_by(it => (-it.count.spell.date.day, -it.count.spell.slot))
  expect listed.map(row => row.id) == latest_first.map(it => it.id)
  for position, row in listed {
    ModelCount { counter, count, .. } = latest_first[position]
    is_parade = @parades.any(day => day == row.date.day)
    expect row.reading == reading_of(count) and row.earlier == count.earlier
    expect Spell { date: row.date, slot: row.slot } == count.spell
    expect row.direction == ["Northbound", "Southbound"].get(Int(count.direction))
    expect row.counter == counter_names[counter] and row.is_mine == (counter == 0)
    expect (row.set_aside_for is not none) == (is_parade or count.set_aside_for is not none)
    if count.set_aside_for is some(reason) { expect row.set_aside_for == reason }
    expect (row.standing is :used)
      == (row.set_aside_for is none and row.date.day != 6 and row.slot < street.plan.hours.end * 4)
  }

  day = reader.send(Server.typical_day.of_street(street.id))
  scope = Scope {
    hours: street.plan.hours,
    crossing: street.plan.crossing,
    dates_set_aside: @parades.map(it => february(it)),
  }

  expect day == stitch(own.map(it => it.count), scope)
  for slot in 31..min(33, street.plan.hours.end * 4) {
    var bars = [day.first, day.second].map(it => it.slots[slot - 28])
    if day.crossing is some(people) { bars.push(people.slots[slot - 28]) }
    expect reader.send(Server.typical_day.workings(street.id, slot)).map(it => it.average) == bars
  }
}

test "the server agrees with a plain list of counts" (outings: Outings, steps: Steps)
    with scenarios {
  set_time_limit(120s)
  play(() => {
    var model = Model()
    for (outing, tally) in outings { model.save(outing, tally) }
    for step in steps {
      model.take_step(step)
      for street in model.streets { model.expect_street(street) }
    }
  })
}
