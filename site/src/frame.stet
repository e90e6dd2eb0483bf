// The bar and the overlays that every screen has.
import icons { Icon }
import router
import widgets/dialog
import widgets/shortcuts { Command }
import widgets/toasts
import widgets/tooltips
import ./forms/booking_form { BookingForm }
import ./forms/paper_forms { PaperForms }
import ./office
import ./parts/backups { RegisterMenu }
import ./parts/banner { Banner }

type Step = back | forward

pub view Frame(children: view()) {
  live section = router.segments().first() else ""
  live at_risk = office.watched.count(it => it.outlook == :at_risk)
  live commands = [
    Command { id: Step.back, label: "Undo", keys: "mod+z" },
    Command { id: Step.forward, label: "Redo", keys: "mod+shift+z" },
  ]
  var listener = shortcuts.Listener()

  fn press(key: KeyEvent) {
    step = @listener.press(key, @commands) else return
    match step {
      :back => office.step_back()
      :forward => office.step_forward()
    }
  }

  <div class="shell" on.keydown={press(event)}>
    <header>
      <a class="brand" href="/" aria-label="Supplier Register">
        <Icon name={icons.stamp}/><span>"Supplier Register"</span>
      </a>
      <nav>
        <a href="/" aria-current={if @section == "" { "page" }}>
          <Icon name={icons.clipboard_check}/>"Job check"
        </a>
        <a
          href="/bookings"
          aria-label={if @at_risk > 0 { "Bookings, {@at_risk} at risk" }}
          aria-current={if @section == "bookings" { "page" }}
        >
          <Icon name={icons.calendar_check}/>"Bookings"
          if @at_risk > 0 {
            <span class="badge" data-tip="{@at_risk} at risk">"{@at_risk}"</span>
          }
        </a>
        <a href="/overview" aria-current={if @section == "overview" { "page" }}>
          <Icon name={icons.layout_grid}/>"Overview"
        </a>
        <a href="/suppliers" aria-current={if @section == "suppliers" { "page" }}>
          <Icon name={icons.truck}/>"Suppliers"
        </a>
        <a href="/requirements" aria-current={if @section == "requirements" { "page" }}>
          <Icon name={icons.list_checks}/>"Requirements"
        </a>
        <a href="/messages" aria-current={if @section == "messages" { "page" }}>
          <Icon name={icons.mail}/>"Messages"
        </a>
      </nav>
      <div class="row screen-only"><UndoButtons/><RegisterMenu/></div>
    </header>
    <main class="flow">
      <Banner/>
      children()
    </main>
    <PaperForms/>
    <BookingForm/>
    <dialog.ConfirmDialog/>
    <toasts.ToastList/>
    <tooltips.Tooltips/>
  </div>
}

view UndoButtons() {
  <button
    class="ghost icon"
    aria-label="Undo the last change"
    data-tip="Undo the last change"
    disabled={not office.can_undo}
    on.click={office.step_back()}
  >
    <Icon name={icons.undo_2}/>
  </button>
  <button
    class="ghost icon"
    aria-label="Redo"
    data-tip="Redo"
    disabled={not office.can_redo}
    on.click={office.step_forward()}
  >
    <Icon name={icons.redo_2}/>
  </button>
}
