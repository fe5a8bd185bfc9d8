// The first screen, which lists the streets.
import ./layout { Layout }
import ../../src/streets

view StreetsScreen() at "/" in Layout {
  live streets = await Server.streets.list()

  <header>
    <h1>"Streets"</h1>
    <button on.click={Server.sign_out("/")}>"Sign out"</button>
  </header>
  for street in @streets {
    <h2>{street.plan.name}</h2>
    <p>{street.plan.hours.label()}</p>
  }
}
