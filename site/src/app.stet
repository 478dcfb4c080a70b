import site
import widgets/shortcuts
import widgets/toasts
import widgets/tooltips
import ./arrange_bar { ArrangeBar }
import ./commands
import ./link_notice { LinkNotice }
import ./pointing
import ./sun_panel { SunPanel }
import ./toolbar { Toolbar }
import ./tread_panel { TreadPanel }
import ./wheels_panel { WheelsPanel }
import ./route_panel { RoutePanel }
import ./stage { Stage }

const config = site.Config { base: "./", wasm: ["site/src/relief"] }

view Page() {
  var keys = shortcuts.Listener()

  <main
    class="dark"
    on.keydown={
      // The name field has no undo of its own, so it doesn't keep Ctrl+Z to itself.
      key = if event.ctrl or event.meta {
        KeyEvent { ..event, in_text_field: false }
      } else {
        event
      }
      if @keys.press(key, commands.all) is some(command) { commands.run(command) }
      pointing.arrange_by_key(event)
    }
  >
    <header>
      <h1>"Six Wheels in Red Sand"</h1>
      <Toolbar/>
    </header>
    <Stage/>
    if pointing.tool == :arrange { <ArrangeBar/> }
    <LinkNotice/>
    <div class="dock">
      <TreadPanel/>
      <RoutePanel/>
      <WheelsPanel/>
      <SunPanel/>
    </div>
    <toasts.ToastList/>
    <tooltips.Tooltips/>
  </main>
}
