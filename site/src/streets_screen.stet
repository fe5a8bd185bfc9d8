// The first screen, which lists the streets.
import ./layout { Shell }
import ../../src/streets

view StreetsScreen() at "/" in Shell {
  live streets = await Server.streets.list()

  <header>
    <h1>"Streets"</h1>
  </header>
  for street in @streets {
    <h2>{street.plan.name}</h2>
    <p>{street.plan.hours.label()}</p>
  }
}
