// The frame around the screens on which the plant is set up.
import router
import ../../src/account
import ./layout { NavLink, Shell }

pub view SetupLayout(children: view()) in Shell {
  live me = await Server.account.me()
  live part = router.segments().get(1) else ""

  <main class="flow">
    <nav class="subnav" aria-label="Setup">
      <NavLink href="/setup/stations" is_current={@part == "stations"}>"Stations"</NavLink>
      <NavLink href="/setup/checklist" is_current={@part == "checklist"}>"Checklist"</NavLink>
      if @me.role is :admin {
        <NavLink href="/setup/people" is_current={@part == "people"}>"People"</NavLink>
      }
    </nav>
    children()
  </main>
}
