import ../rules/audit { Audit, PageId }
import ../rules/finding { Place }
import ../rules/nesting { ComponentId }
import ../store

// A place as it's being chosen.
pub data Whereabouts { component: ComponentId? = none, page: PageId? = none }

pub const needs_place = "Choose the component or the page that has the fault."

pub fn Whereabouts.place(self) -> Place? {
  match (@component, @page) {
    (some(used), some(only)) => Place.local(only, used)
    (some(used), none) => Place.shared(used)
    (none, some(only)) => Place.page(only)
    (none, none) => none
  }
}

pub view PlaceFields(audit: Audit, edit chosen: Whereabouts) {
  live pages = if @chosen.component is some(id) { audit.pages_with(id) } else { audit.pages.keys() }

  <div class="pair">
    <label>
      "Component"
      <select
        value={edit @chosen.component}
        on.change={if @chosen.page is some(id) and not @pages.has(id) { @chosen.page = none }}
      >
        <option value="">"None: a page's own content"</option>
        for id in store.components_by_name(audit) {
          <option value="{id}">{audit.components[id].name}</option>
        }
      </select>
    </label>
    <label>
      "Page"
      <select value={edit @chosen.page}>
        <option value="">
          if @chosen.component is none { "Choose a page" } else { "Every page that has it" }
        </option>
        for id in @pages {
          <option value="{id}">
            "{if @chosen.component is none { "" } else { "Only " }}{audit.pages[id].name}"
          </option>
        }
      </select>
    </label>
  </div>
}
