import widgets/tooltips
import ./studio
import ./views/choices { Choices }
import ./views/inspector { Inspector }
import ./views/preview { Preview }
import ./views/results { Results }

view Page() {
  <div class="studio">
    <header class="masthead">
      <h1>"Light and Dark"</h1>
      <p class="muted">
        "Three choices make two readable themes. Click any part of one to pin its color."
      </p>
    </header>
    <main>
      <div class="top"><Choices/></div>
      <div class="previews">
        <Preview theme={studio.light}/>
        <Preview theme={studio.dark}/>
      </div>
      <div class="beside"><Inspector/></div>
      <Results/>
    </main>
    <tooltips.Tooltips/>
  </div>
}
