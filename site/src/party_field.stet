// The picker for a trip's companions.
import text_search
import widgets/combobox { Option }
import ../../src/trips { Companion }

// `members` can be picked. `others` has the names of any who were picked before, and no longer can.
pub view PartyField(
  members: [Companion],
  chosen_ids: [Text],
  others: [Companion] = [],
  name: HtmlName? = none,
  on.change: List<Text>,
) {
  var typed = ""
  live matches = members.filter(it => text_search.contains(it.name, @typed))
  live names = Map.of(members + others, it => (copy it.id, copy it.name))

  <div class="stack party-field">
    <label for="party">"Who's coming with you?"</label>
    <combobox.MultiSelect
      id="party"
      name={name}
      chosen={chosen_ids.map(id => Option { value: id, label: @names.get(id) else "Someone" })}
      options={@matches.map(it => Option { value: it.id, label: it.name })}
      on.search={@typed = value}
      on.change={on.change(value.map(it => copy it.value))}
    />
    <small class="muted">"Name everyone, since they'll all learn the code."</small>
  </div>
}
