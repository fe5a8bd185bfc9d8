// The first screen, which lists the streets.
import icons { Icon }
import ../../src/account
import ../../src/streets
import ./layout { Shell }

view StreetsScreen() at "/" in Shell {
  live streets = await Server.streets.list()
  live is_organizer = await Server.account.is_organizer()

  <header>
    <h1>"Streets"</h1>
    if @is_organizer {
      <a class="button" href="/streets/new"><Icon name={icons.plus}/>"Add a street"</a>
    }
  </header>
  for street in @streets {
    <h2><a href="/streets/{street.id}">{street.plan.name}</a></h2>
    <p>{street.plan.hours.label()}</p>
    if @is_organizer { <a href="/streets/{street.id}/edit">"Edit street"</a> }
  }
}
