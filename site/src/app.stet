import site
import widgets/toasts
import ./route_panel { RoutePanel }
import ./stage { Stage }

const config = site.Config { base: "./", wasm: ["site/src/relief"] }

view Page() {
  <main class="dark">
    <header>
      <h1>"Six Wheels in Red Sand"</h1>
    </header>
    <Stage/>
    <div class="dock">
      <RoutePanel/>
    </div>
    <toasts.ToastList/>
  </main>
}
