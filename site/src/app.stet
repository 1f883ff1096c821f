import widgets/tooltips
import ./studio
import ./views/choices { Choices }
import ./views/inspector { Inspector }
import ./views/masthead { Masthead }
import ./views/preview { Preview }
import ./views/results { Results }

view Page() {
  <div class="studio">
    <Masthead/>
    <main>
      <div class="top"><Choices/></div>
      <div class="previews">
        <Preview theme={studio.light}/>
        <Preview theme={studio.dark}/>
      </div>
      <div class="beside"><Inspector/></div>
      <Results/>
    </main>
    <tooltips.Tooltips/>
  </div>
}
