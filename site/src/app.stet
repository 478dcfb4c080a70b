import site
import widgets/toasts
import widgets/tooltips
import ./arrange_bar { ArrangeBar }
import ./keyboard
import ./link_notice { LinkNotice }
import ./sun_panel { SunPanel }
import ./toolbar { Toolbar }
import ./tools
import ./tread_panel { TreadPanel }
import ./wheels_panel { WheelsPanel }
import ./route_panel { RoutePanel }
import ./stage { Stage }

const config = site.Config { base: "./", wasm: ["site/src/relief"] }

view Page() {
  <main class="dark" on.keydown={keyboard.press_anywhere(event)}>
    <header>
      <h1>"Six Wheels in Red Sand"</h1>
      <Toolbar/>
    </header>
    <Stage/>
    if tools.tool == :arrange { <ArrangeBar/> }
    <LinkNotice/>
    <div class="dock">
      <TreadPanel/>
      <RoutePanel/>
      <WheelsPanel/>
      <SunPanel/>
    </div>
    <toasts.ToastList/>
    <tooltips.Tooltips/>
  </main>
}
