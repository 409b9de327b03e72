// The frame round every screen.
import calls { CallError }
import icons { Icon }
import router
import site
import widgets/dialog
import widgets/toasts
import widgets/tooltips
import ./building
import ./rules/readings { Day }
import ./screens/backup { StorageTrouble }
import ./screens/bank
import ./screens/calendar
import ./screens/compare
import ./screens/overview
import ./screens/round
import ./screens/setup

// Plant rooms seldom have a signal.
const config = site.Config { offline: site.Offline { files: ["icon.svg"] } }

pub view Frame(children: view()) {
  <div class="shell">
    <header>
      <a class="brand" href="/"><img src="/icon.svg" alt=""/>"Air Filter Loading Log"</a>
      <nav>
        <NavLink section="banks" href="/"><Icon name={icons.fan}/>"Banks"</NavLink>
        <NavLink section="round" href="/round"><Icon name={icons.clipboard_list}/>"Round"</NavLink>
        <NavLink section="calendar" href="/calendar">
          <Icon name={icons.calendar_days}/>"Calendar"
        </NavLink>
        <NavLink section="compare" href="/compare"><Icon name={icons.scale}/>"Compare"</NavLink>
        <NavLink section="setup" href="/setup"><Icon name={icons.settings}/>"Setup"</NavLink>
      </nav>
    </header>
    <main class="flow">
      <StorageTrouble/>
      if Day.of(building.today) is none { <WrongDate/> } else { children() }
    </main>
    <dialog.ConfirmDialog/>
    <toasts.ToastList/>
    <tooltips.Tooltips/>
  </div>
}

view WrongDate() {
  <div class="empty">
    <h1>"Check this device's date"</h1>
    <p>"It says {building.today}, and every suggestion depends on it. Your log hasn't changed."</p>
  </div>
}

view NavLink(section: Str, children: view(), ...a) {
  is_current = section == (router.segments().first() else "banks")
  <a aria-current={if is_current { "page" }} ...>
    children()
  </a>
}

view NotFound(error: CallError) at else in Frame {
  <div class="empty"><h1>{error.message}</h1><a href="/">"See all the banks"</a></div>
}
