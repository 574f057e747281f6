// What surrounds every screen.
import icons { Icon }
import router
import widgets/dialog
import widgets/toasts
import widgets/tooltips
import ./book_files { save_to_file, save_unreadable }
import ./store

pub view Frame(children: view()) {
  <div class="shell side">
    <header>
      <button class="skip" on.click={Window.focus("main")}>"Skip to the content"</button>
      <a class="brand" href="/"><Icon name={icons.book_open_check}/>"Findings Book"</a>
      <nav aria-label="Sections">
        <a href="/" aria-current={current("")}><Icon name={icons.layout_grid}/>"Overview"</a>
        <a href="/findings" aria-current={current("findings")}>
          <Icon name={icons.flag}/>"Findings"
        </a>
        <a href="/pages" aria-current={current("pages")}><Icon name={icons.files}/>"Pages"</a>
        <a href="/components" aria-current={current("components")}>
          <Icon name={icons.blocks}/>"Components"
        </a>
        <a href="/journeys" aria-current={current("journeys")}>
          <Icon name={icons.route}/>"Journeys"
        </a>
        <a href="/checklist" aria-current={current("checklist")}>
          <Icon name={icons.list_checks}/>"Checklist"
        </a>
        <a href="/retest" aria-current={current("retest")}>
          <Icon name={icons.rotate_cw}/>"Retest"
        </a>
        <a href="/report" aria-current={current("report")}>
          <Icon name={icons.file_text}/>"Report"
        </a>
      </nav>
      <div class="row tools">
        <button
          class="ghost icon"
          aria-label="Undo"
          data-tip="Undo"
          disabled={not store.can_undo}
          on.click={store.undo()}
        >
          <Icon name={icons.undo_2}/>
        </button>
        <button
          class="ghost icon"
          aria-label="Redo"
          data-tip="Redo"
          disabled={not store.can_redo}
          on.click={store.redo()}
        >
          <Icon name={icons.redo_2}/>
        </button>
      </div>
    </header>
    <main id="main" class="flow" tabindex="-1">
      <StorageWarnings/>
      children()
    </main>
    <dialog.ConfirmDialog/>
    <toasts.ToastList/>
    <tooltips.Tooltips/>
  </div>
}

view StorageWarnings() {
  if store.is_unsaved {
    <div class="alert danger" role="alert">
      <div>
        "This browser couldn't save your latest changes, so they'll be lost when the tab closes. "
        <button class="link" on.click={save_to_file()}>"Save them to a file"</button>
      </div>
    </div>
  } else if store.is_unreadable {
    <div class="alert danger" role="alert">
      <div>
        "The book that was saved here can't be read, so this is the example. Before you change anything, "
        <button class="link" on.click={save_unreadable()}>"download what was saved"</button>"."
      </div>
    </div>
  }
}

fn current(section: Str) -> Literal? {
  if (router.segments().first() else "") == section { "page" } else { none }
}

pub view Missing(what: Str) {
  <title>"Not found · Findings Book"</title>
  <div class="empty">
    <h1>"There's no such {what}"</h1>
    <p>"It may have been removed, or belong to another book."</p>
    <a class="button" href="/">"Go to the overview"</a>
  </div>
}
