// A calculator for lighting a stage from the front with a few lamps.
import icons { Icon }
import ./state
import ./views/controls { Controls }
import ./views/verdict { Verdict }

view Page() {
  <div class="page dark">
    <header class="masthead">
      <h1><Icon name={icons.spotlight}/>"Pools of Stage Light"</h1>
    </header>
    <Controls/>
    <main>
      <Verdict plan={state.plan}/>
    </main>
  </div>
}
