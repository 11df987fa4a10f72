// The club's huts.
import icons { Icon }
import widgets/menus
import ../../src/account
import ../../src/huts { ListedHut }
import ./hut_forms { EditHutDialog, NewHutDialog }
import ./layout { Shell }
import ./skyline { Skyline }

view HutsScreen() at "/huts" in Shell {
  live all_huts = await Server.huts.list()
  live is_warden = await Server.account.is_warden()
  var is_adding = false

  <title>"Huts"</title>
  <header>
    <hgroup>
      <h1>"Huts"</h1><p>"Ask for a trip, and you can reveal the code once it's approved."</p>
    </hgroup>
    if @is_warden {
      <button class="primary" on.click={@is_adding = true}>
        <Icon name={icons.plus}/>"Add a hut"
      </button>
    }
  </header>
  if @is_adding { <NewHutDialog on.close={@is_adding = false}/> }
  if @all_huts.is_empty() { <p class="empty">"The warden hasn't added any huts yet."</p> }
  <ul class="tiles">
    for hut in @all_huts { <HutTile hut={hut} is_warden={@is_warden}/> }
  </ul>
}

view HutTile(hut: ListedHut, is_warden: Bool) {
  live details = hut.details

  <li class="card tile">
    <Skyline name={@details.name}/>
    <div class="stack">
      <hgroup>
        <h2>{@details.name}</h2>
        <p>"{@details.area} · {@details.bunks.with_noun("bunk", "bunks")}"</p>
      </hgroup>
      <p class="written">{@details.directions}</p>
      <footer class="row">
        if hut.is_closed {
          <span class="badge">"Closed to new trips"</span>
        } else {
          <a
            class="button"
            href="/new-trip?hut={hut.id}"
            aria-label="Request a trip to {@details.name}"
          >
            "Request a trip"
          </a>
        }
        if is_warden { <HutMenu hut={hut}/> }
      </footer>
    </div>
  </li>
}

view HutMenu(hut: ListedHut) {
  var is_editing = false

  <menus.Menu class="ghost icon end" aria-label="Manage {hut.details.name}">
    view label() { <Icon name={icons.ellipsis}/> }
    <menus.MenuLink href="/register/{hut.id}">"Open in the register"</menus.MenuLink>
    <menus.MenuItem on.click={@is_editing = true}>"Edit details"</menus.MenuItem>
    <menus.MenuItem on.click={await Server.huts.set_closed(hut.id, not hut.is_closed)}>
      if hut.is_closed { "Open to new trips" } else { "Close to new trips" }
    </menus.MenuItem>
  </menus.Menu>
  if @is_editing {
    <EditHutDialog hut={hut} on.close={@is_editing = false}/>
  }
}
