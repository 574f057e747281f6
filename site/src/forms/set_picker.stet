import text_search
import widgets/combobox { MultiSelect, Option }

pub data Picks<T: Key> { chosen: Set<T> = Set(), typed: Text = "" }

// What's typed and left in the field looks chosen, so a form isn't saved without it.
pub fn Picks.problem(self) -> Text? {
  if @typed.is_blank() { none } else { "Pick “{@typed}” from its list, or clear it." }
}

// Picks several of what's `offered`, each of which comes with a name that no other has. Those that
// are chosen are shown in the order in which they're offered.
pub view SetPicker<T: Key + Copy + Owned>(
  id: HtmlName,
  label: Str,
  hint: Str,
  edit picks: Picks<T>,
  offered: [(T, Text)],
) {
  fn choose(options: [Option]) {
    picked = offered.filter(((_, name)) => options.any(option => option.value == name))
    @picks.chosen = Set.of(picked.map(((item, _)) => item))
  }

  <div class="picker">
    <label for={id}>{label}</label>
    <MultiSelect
      id={id}
      chosen={options_for(offered.filter(((item, _)) => @picks.chosen.has(item)))}
      options={options_for(offered.filter(((_, name)) => text_search.contains(name, @picks.typed)))}
      on.search={@picks.typed = value}
      on.change={choose(value)}
    />
    <small class="muted">{hint}</small>
  </div>
}

fn options_for<T>(named: [(T, Text)]) -> List<Option> {
  named.map(((_, name)) => Option { value: name, label: name })
}
