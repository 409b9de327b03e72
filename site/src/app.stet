// The frame round every screen.
import calls { CallError }
import icons { Icon }
import router
import widgets/toasts
import widgets/tooltips
import ./screens/bank
import ./screens/overview

pub view Frame(children: view()) {
  live section = router.segments().first() else "banks"

  <div class="shell">
    <header>
      <a class="brand" href="/"><img src="/icon.svg" alt=""/>"Air Filter Loading Log"</a>
      <nav>
        <a href="/" aria-current={if @section == "banks" { "page" }}>
          <Icon name={icons.fan}/>"Banks"
        </a>
      </nav>
    </header>
    <main class="flow">children()</main>
    <toasts.ToastList/>
    <tooltips.Tooltips/>
  </div>
}

view NotFound(error: CallError) at else in Frame {
  <div class="empty"><h1>{error.message}</h1><a href="/">"See all the banks"</a></div>
}
