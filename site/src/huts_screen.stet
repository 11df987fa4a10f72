// The club's huts.
import ../../src/huts { ListedHut }
import ./layout { Shell }
import ./skyline { Skyline }

view HutsScreen() at "/" in Shell {
  live all_huts = await Server.huts.list()

  <title>"Huts"</title>
  <header><h1>"Huts"</h1></header>
  if @all_huts.is_empty() { <p class="empty">"The warden hasn't added any huts yet."</p> }
  <ul class="tiles">
    for hut in @all_huts { <HutTile hut={hut}/> }
  </ul>
}

view HutTile(hut: ListedHut) {
  live details = hut.details

  <li class="card tile">
    <Skyline name={@details.name}/>
    <div class="stack">
      <hgroup>
        <h2>{@details.name}</h2>
        <p>"{@details.area} · {@details.bunks.with_noun("bunk", "bunks")}"</p>
      </hgroup>
      <p class="written">{@details.directions}</p>
    </div>
  </li>
}
