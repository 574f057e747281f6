// What surrounds every screen.
import icons { Icon }
import router
import widgets/dialog
import widgets/shortcuts
import widgets/toasts
import widgets/tooltips
import ./book_files { save_to_file }
import ./commands
import ./forms/open_form { OpenForm }
import ./store
import ./unreadable_books { UnreadableBooks }

pub view Frame(children: view()) {
  var listener = shortcuts.Listener()
  var is_searching = false

  fn run(action: commands.Action) {
    match action {
      :search => @is_searching = true
      :undo => store.undo()
      :redo => store.redo()
      :open(target) => router.push(target.address())
    }
  }

  <div
    class="shell side"
    on.keydown={if @listener.press(event, commands.with_keys) is some(action) { run(action) }}
  >
    <header>
      <button class="skip" on.click={Window.focus("main")}>"Skip to the content"</button>
      <a class="brand" href="/"><Icon name={icons.book_open_check}/>"Findings Book"</a>
      <Sections/>
      <div class="row tools">
        <Tool label="Search the book" keys="Ctrl+K" icon={icons.search} on.click={run(:search)}/>
        <Tool
          label="Undo"
          keys="Ctrl+Z"
          icon={icons.undo_2}
          disabled={not store.can_undo}
          on.click={run(:undo)}
        />
        <Tool
          label="Redo"
          keys="Ctrl+Shift+Z"
          icon={icons.redo_2}
          disabled={not store.can_redo}
          on.click={run(:redo)}
        />
      </div>
    </header>
    <main id="main" class="flow" tabindex="-1">
      <UnreadableBooks/>
      <UnsavedWarning/>
      children()
    </main>
    <OpenForm/>
    if @is_searching {
      <shortcuts.Palette
        commands={commands.everything_in(store.audit)}
        on.run={run(value)}
        on.close={@is_searching = false}
      />
    }
    <dialog.ConfirmDialog/>
    <toasts.ToastList/>
    <tooltips.Tooltips/>
  </div>
}

view Sections() {
  <nav aria-label="Sections">
    <Section href="/" icon={icons.layout_grid}>"Overview"</Section>
    <Section href="/checklist" icon={icons.list_checks}>"Checklist"</Section>
    <Section href="/pages" icon={icons.files}>"Pages"</Section>
    <Section href="/components" icon={icons.blocks}>"Components"</Section>
    <Section href="/journeys" icon={icons.route}>"Journeys"</Section>
    <Section href="/findings" icon={icons.flag}>"Findings"</Section>
    <Section href="/retest" icon={icons.rotate_cw}>"Retest"</Section>
    <Section href="/report" icon={icons.file_text}>"Report"</Section>
  </nav>
}

view Section(href: Href, icon: icons.Drawing, children: view()) {
  is_current = "{href}" == "/{router.segments().first() else ""}"

  <a href={href} aria-current={if is_current { "page" }}>
    <Icon name={icon}/>children()
  </a>
}

view Tool(label: Str, keys: Str, icon: icons.Drawing, ...button) {
  <button class="ghost icon" aria-label={label} data-tip={label} data-tip-keys={keys} ...>
    <Icon name={icon}/>
  </button>
}

view UnsavedWarning() {
  live leaving = router.hold_before_leaving(store.is_unsaved, "Leave without saving?")

  // Only leaving the site loses anything, so a move to another screen goes ahead.
  task let_move {
    run while @leaving.is_held

    @leaving.go_on()
  }

  if store.is_unsaved {
    <div class="alert danger unsaved" role="alert">
      <div>
        "This browser couldn't save your latest changes, so they'll be lost when the tab closes. "
        <button class="link" on.click={save_to_file()}>"Save them to a file"</button>
      </div>
    </div>
  }
}

pub view Missing(what: Str) {
  <title>"Not found · Findings Book"</title>
  <div class="empty">
    <h1>"There's no such {what}"</h1>
    <p>"It may have been removed, or belong to another book."</p>
    <a class="button" href="/">"Go to the overview"</a>
  </div>
}
