import icons { Icon }
import ./views/differences { Differences }

view Page() {
  <div class="page">
    <header>
      <h1><Icon name={icons.footprints}/>"In Step"</h1>
    </header>
    <main><Differences/></main>
  </div>
}
