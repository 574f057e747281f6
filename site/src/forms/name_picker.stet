import text_search
import widgets/combobox { MultiSelect, Option }
import ../rules/name { is_same_name }

// Picks several of the `offered` names. Whatever is typed is kept, so that none is lost for want of
// an Enter, and one that isn't offered is marked with `if_unknown`.
pub view NamePicker(
  id: HtmlName,
  label: Str,
  hint: Str,
  edit chosen: List<Text>,
  offered: [Text],
  if_unknown: Str = "new",
) {
  var search = ""

  <div class="picker">
    <label for={id}>{label}</label>
    <MultiSelect
      id={id}
      chosen={@chosen.map(option_for)}
      options={offered.filter(name => text_search.contains(name, @search)).map(option_for)}
      allows_custom
      on.search={@search = value}
      on.change={@chosen = value.map(option => option.value)}
    >
      view chip(option) {
        {option.label}
        if not offered.any(name => is_same_name(name, option.label)) { " ({if_unknown})" }
      }
    </MultiSelect>
    <small class="muted">{hint}</small>
  </div>
}

fn option_for(name: Text) -> Option { Option { value: name, label: name } }
