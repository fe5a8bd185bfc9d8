// The heading and links that go above each of a street's screens.
import icons { Icon }
import router
import ../../src/account
import ../../src/streets
import ./layout { NavLink, Shell }

pub view StreetLayout(id: Text, children: view()) at "/streets/{id}" in Shell {
  live street = await Server.streets.one(id)
  live is_organizer = await Server.account.is_organizer()
  live section = router.segments().get(2) else ""

  <title>{@street.plan.name}</title>
  <header class="street-header">
    <hgroup>
      <h1>{@street.plan.name}</h1>
      if not @street.plan.spot.is_blank() {
        <p><Icon name={icons.map_pin}/>" {@street.plan.spot}"</p>
      }
    </hgroup>
    <div class="row screen-only">
      <a class="button" href="/streets/{id}/enter">
        <Icon name={icons.clipboard_pen}/>"Enter a count"
      </a>
      <a class="button primary" href="/streets/{id}/count"><Icon name={icons.timer}/>"Count now"</a>
    </div>
  </header>
  <nav class="street-nav" aria-label="This street">
    <NavLink href="/streets/{id}" is_current={@section != "counts"}>"Typical weekday"</NavLink>
    <NavLink href="/streets/{id}/counts" is_current={@section == "counts"}>"Counts"</NavLink>
    if @is_organizer { <a class="end" href="/streets/{id}/edit">"Edit street"</a> }
  </nav>
  children()
}
